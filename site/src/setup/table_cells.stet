// The numbers in the feeding table's cells. The grid reads a cell by its field's type, so these
// types have it read them as the sheet does.
import ../rules/feeding { BandGrams, Fcr, Rate }
import ../rules/words

pub data GramsCell { value: BandGrams }
pub data FcrCell { value: Fcr }
pub data RateCell { value: Rate }

pub GramsCell is Shown, FromText {
  misfit = "must be in whole grams, from 0 to 20 000"

  fn text(self) -> Text { "{@value}" }

  fn read(text: Str) -> GramsCell? {
    GramsCell { value: try BandGrams.of(try words.read_whole(text)) }
  }
}

pub FcrCell is Shown, FromText {
  misfit = "must be from 0.5 to 5, with two decimals at most"

  fn text(self) -> Text { "{@value}" }

  fn read(text: Str) -> FcrCell? {
    FcrCell { value: try Fcr.of(try words.read_hundredths(text)) }
  }
}

pub RateCell is Shown, FromText {
  misfit = "must be from 0 to 10 %, with two decimals at most"

  fn text(self) -> Text { "{@value}" }

  fn read(text: Str) -> RateCell? {
    RateCell { value: try Rate.of(try words.read_hundredths(text)) }
  }
}
