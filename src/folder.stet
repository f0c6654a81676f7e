// The files of one delivery, which are all in one folder.
import io
import time
import ./chain { Chain }
import ./inputs { Files }

pub fn read_chain(folder: Path) -> Chain {
  files = Files {
    delivery: io.read_text("{folder}/delivery.csv"),
    stock: io.read_text("{folder}/stock.csv"),
    display: io.read_text("{folder}/display.csv"),
    sales: io.read_text("{folder}/sales.csv"),
  }

  inputs.read_chain(files, time.date(Clock.now()))
}
