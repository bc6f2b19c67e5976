// Why putting the losses aside only changes the order of the findings.
part of comparing

spec fn as_findings(losses: [Loss]) -> [Finding] {
  losses.map(loss => Finding.seen(loss.entry, loss.sighting))
}

proof fn losses_come_last(
  found: [Finding],
  losses: [Loss],
  sorted: [Loss],
  upload: Upload,
  max_drop: Percent,
) {
  require as_findings(losses) == findings.losses_in(found, upload, max_drop)
  require is_permutation(sorted, losses)

  spec others = found.filter(finding => not finding.is_loss(upload, max_drop))
  claim is_permutation(others + as_findings(sorted), found)
}

// Any other product fares the same, however many losses there are.
proof fn only_losses_wait(entry: Entry, sighting: Sighting, upload: Upload, max_drop: Percent) {
  spec proposed = rules.review(entry, sighting, upload, max_drop)
  spec is_loss = Finding.seen(entry, sighting).is_loss(upload, max_drop)
  claim is_loss == holding.is_loss(entry, sighting, proposed, max_drop)
  claim is_loss or every is_mass_loss: Bool {
    holding.decide(entry, sighting, upload, max_drop, is_mass_loss)
      == holding.apply_guard(entry, proposed, upload, max_drop)
  }
}
