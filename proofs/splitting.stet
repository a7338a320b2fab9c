part of smsplan

proof fn one_more_cut(text: Str, segments: [Str], next: Str) {
  spec start = segments.sum(segment => segment.size)

  require are_cut_at_edges(text, segments), characters.is_edge(text, start, start + next.size)

  claim are_cut_at_edges(text, segments + [next])

  prove (segments + [next])[..segments.size] == segments
}
