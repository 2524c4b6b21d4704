// How a statement or an invoice is taken away, on paper or as a spreadsheet.
import browser
import icons { Icon }

// `name` has no extension. `make_csv` is only called when the button is pressed.
pub view PrintAndDownload(name: Str, make_csv: fn() -> Text) {
  <button on.click={Window.print()}><Icon name={icons.printer}/>"Print"</button>
  <button on.click={Files.download(csv_file(name, make_csv()))}>
    <Icon name={icons.download}/>"Download"
  </button>
}

// Without the mark at the start, Excel misreads letters that aren't ASCII.
fn csv_file(name: Str, text: Str) -> File { File(["\u{feff}{text}"], "{name}.csv") }
