// Which of the page's screens is showing.

pub table Screen | label: Str {
  herd           | "The herd"
  wall           | "The wall"
  ledger         | "The ledger"
}

pub var current = Screen.herd

pub fn open(screen: Screen) { @current = screen }
