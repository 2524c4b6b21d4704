// Whether a screen shows a week's result, which goes by its accepted logs, or its forecast.
pub type Basis = accepted | forecast

pub Basis is Shown {
  fn text(self) -> Text { @name }
}

// Addresses and calls are read by this. The forecast was once called "logged", which bookmarks
// have.
pub Basis is FromText {
  fn read(text: Str) -> Basis? {
    if text == "logged" { :forecast } else { Basis.from_name(text) }
  }
}
