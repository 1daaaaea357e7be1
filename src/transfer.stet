// Pieces that are taken from one carton and put in another, as a repacking record gives them.
import ./freight { Article, Country, PackSize, Pieces }
import ./refusal { Refusal, Source }

pub data Transfer {
  at: Moment,
  from: Text,
  to: Text,
  invoice: Text?,
  sku: Text,
  origin: Country,
  pieces: Pieces,
  unit: Text,
  unit_size: PackSize,  // by the transfer's own record
  source: Source,
}

pub fn Transfer.overdrawn(self, article: Article, lacking: i128) -> Refusal {
  pieces = if lacking == 1 { "1 piece" } else { "{lacking.text().with_commas()} pieces" }
  @refusal("lacks {pieces} of {@sku} from {@origin} for invoice {article.invoice} at that time")
}

// The fault is said of the `from` carton.
pub fn Transfer.refusal(self, fault: Str) -> Refusal {
  Refusal { source: @source, message: "carton {@from} {fault}" }
}
