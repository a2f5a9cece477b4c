// Prints a chart to a PDF file.
import io
import ./app { Message }
import ./chart { Chart }
import ./chart_file
import ./printout

// Returns what to tell the user.
pub fn print(current: Chart, chart_path: Path, pdf_path: Path) -> Message {
  claim before io.save(target, _, _) { last chart_file.is_chart(target) returned false }

  made = printout.make(current)
  {
    // A chart that couldn't be saved may have no file, so its name is compared too.
    if io.is_within(pdf_path, chart_path) or chart_file.is_chart(pdf_path) {
      return Message { text: "Not printed: the PDF would replace a chart." }
    }

    io.save(pdf_path, made.pdf)
  } catch e {
    return Message { text: "Not printed: {e.unquoted()}" }
  }

  Message {
    text: "Printed {made.page_count.with_noun("page", "pages")} to {pdf_path.display()}",
    caution: made.lost.warning(),
  }
}
