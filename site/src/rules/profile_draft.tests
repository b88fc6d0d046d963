test "a draft loses none of the settings" (saved: Profile) {
  expect ProfileDraft.of(saved).profile() == saved
}
