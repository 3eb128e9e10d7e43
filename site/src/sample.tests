import ./georeference { examine }
import ./helpers { valley }

test "the sample shows each way that a label can turn out" {
  expect sample.specimens.map(it => examine(it, valley, sample.assumed).status()) == [
    :placed, :placed, :ambiguous, :placed, :placed, :unread, :placed, :placed, :placed, :ambiguous,
    :no_fit, :placed, :unread,
  ]
}
