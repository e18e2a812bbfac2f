test "a file's name is its path within the cell" {
  owner = Owner { scope: each(Scope.all), name: each("tea", ".5l", "box #3") }
  expect "{sheet_folder("cell", owner.scope)}" == "cell/{sheet_folder_name(owner.scope)}"
  expect "{sheet_path("cell", owner)}" == "cell/{sheet_name(owner)}"
  expect "{copy_path("cell", owner)}" == "cell/{copy_name(owner)}"
}
