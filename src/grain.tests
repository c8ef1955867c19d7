import ./quality { Range }
import ./samples { lot, order }

test of {
  []                    => 1
  [1_200, 1_200]        => 1
  [1_210, 1_260, 1_110] => 50
}

test "a range is only too narrow if it lies between two averages" {
  stock = [lot(1, 10, moisture: 12), lot(2, 10, moisture: 13)]
  expect is_too_narrow(order(4, Range { min: 12.26, max: 12.49 }), stock, :moisture)
  expect not is_too_narrow(order(4, Range { min: 12.25, max: 12.49 }), stock, :moisture)
  expect not is_too_narrow(order(4, Range { min: 12.26, max: 12.50 }), stock, :moisture)
}
