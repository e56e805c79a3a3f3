// A lemma that spares other proofs from looking inside `can_photograph`.
part of nights

pub proof fn part_can_be_photographed(
  site: Site,
  night: Night,
  obstacles: [Obstacle],
  target: Coordinates,
  filter: Filter?,
  whole: Span,
  part: Span,
) {
  about site.can_photograph(night, obstacles, target, filter, whole),
    site.can_photograph(night, obstacles, target, filter, part)

  claim if site.can_photograph(night, obstacles, target, filter, whole)
      and spans.is_inside(part, whole) {
    site.can_photograph(night, obstacles, target, filter, part)
  }
}
