test "the F key marks a fluff on a Russian keyboard" {
  expect step_for(KeyEvent { key: "а", code: "KeyF" }, [keep, fluff]) == :fluff
}
