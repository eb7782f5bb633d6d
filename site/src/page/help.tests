import test_tabs { open_tab }

test "every shortcut does the same when it's held down as when it's tapped" with test_tabs {
  for command in commands {
    tab = open_tab("/")
    tab.key_down(command.keys)
    tapped = tab.screen()
    for _ in 0..3 {
      tab.key_repeat(command.keys)
      expect tab.screen() == tapped
    }

    tab.close()
  }
}
