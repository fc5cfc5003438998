// The store's tested claims check its calls here against a full trace.
test "a small session leaves only the styles" {
  _ = run_session(300, each(0..3), (part, editor) => {
    expect part != "close" or editor.store.size() == 50
  })
}
