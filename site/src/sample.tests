import ./collection { landmarks_in }
import ./gazetteer { Gazetteer }
import ./georeference { examine }

test "the sample shows each way that a label can turn out" {
  valley = Gazetteer(landmarks_in(sample.landmarks))
  expect sample.specimens.map(it => examine(it, valley, sample.assumed).status()) == [
    :placed, :placed, :ambiguous, :placed, :placed, :unread, :placed, :placed, :placed, :ambiguous,
    :no_fit, :placed, :unread,
  ]
}
