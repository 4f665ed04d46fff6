test "closing a scope closes those inside it, and no others" {
  var scopes = Scopes<Text>.new()
  page = scopes.open(none)
  form = scopes.open(page)
  field = scopes.open(form)
  menu = scopes.open(page)
  scopes.adopt(form, "submit")
  scopes.adopt(field, "hint")
  scopes.adopt(menu, "item")

  expect scopes.close(form).sorted() == ["hint", "submit"]
  expect not scopes.is_open(form) and not scopes.is_open(field)
  expect scopes.is_open(page) and scopes.is_open(menu)
  expect scopes.close(field).is_empty()
  expect scopes.close(page) == ["item"]
}

test "a closed scope leaves nothing behind in its parent" {
  var scopes = Scopes<Int>.new()
  page = scopes.open(none)
  for _ in 0..100 { _ = scopes.close(scopes.open(page)) }
  expect scopes.owners.size == 1 and scopes.owners[page].children.is_empty()
}

test "scopes can be nested to any depth" {
  var scopes = Scopes<Int>.new()
  outermost = scopes.open(none)
  var scope = outermost
  for depth in 0..100_000 {
    scope = scopes.open(scope)
    scopes.adopt(scope, depth)
  }

  expect scopes.close(outermost).size == 100_000
}
