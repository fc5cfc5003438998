test "a small session leaves only the styles" {
  _ = run_session(300, each(0..3), (part, editor) => {
    expect part != "close" or editor.store.size() == 50
  })
}
