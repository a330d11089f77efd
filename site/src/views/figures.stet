// How the notebook and the reveal both put a reading into words.
import ../rules/habits { Aspect }
import ../rules/measures { Reading, figure, millionths }

pub table meaning(aspect: Aspect) -> Str {
  :spacing => "gap when talking"
  :pauses  => "length of a stop"
  :company => "people in a chat"
  :route   => "0% at the buffet, 100% at the walls"
  :pace    => "walking speed"
}

pub fn reading_text(aspect: Aspect, reading: Reading) -> Text {
  amount = F64(figure(aspect, reading)) / F64(millionths)
  match aspect {
    :spacing => "{amount.to_fixed(2)} m"
    :pauses => "{amount.to_fixed(1)} s"
    :company => amount.to_fixed(1)
    :route => "{(100.0 * amount).to_fixed(0)}%"
    :pace => "{amount.to_fixed(1)} m/s"
  }
}
