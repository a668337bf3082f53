test "a share near either end keeps its digits" {
  expect [0, 3, 47, 520, 9000, 10_000, 253_400, 999_999, whole].map(
    share => share_in_percent(share)
  ) == ["0.0", "0.0003", "0.0047", "0.052", "0.90", "1.0", "25.3", "99.9999", "100.0"]
}

test "every reason that comes with a misfit is listed as one" (fit: Fit) {
  if no_share(fit) is some(reason) {
    expect reasons_with_misfit.has(reason) == (fit.misfit() is not none)
  }
}
