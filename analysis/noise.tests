import random

fn normal_noise(count: Size, deviation: F64) -> List<F64> {
  var rng = random.new(1)
  List.filled_by(count, _ => deviation * rng.normal())
}

test "normal noise is measured as its standard deviation" {
  expect noise_of(normal_noise(2000, 0.02)).is_near(0.02, 0.001)
}

test "shifts and outliers don't count as noise" {
  var values = normal_noise(2000, 0.02)
  for i in 0..values.size {
    values[i] += F64(i / 100)
    if i % 50 == 25 { values[i] += 30.0 }
  }

  expect noise_of(values).is_near(0.02, 0.001)
}

test "exact timings have no noise, even with a shift and an outlier" {
  expect noise_of([1.0, 1.0, 9.0, 1.0, 1.0, 1.0, 2.0, 2.0, 2.0, 2.0]) == least_noise
  expect noise_of([1.0]) == least_noise
  expect noise_of([]) == least_noise
}

test "a coarse timer's flicker is noise" {
  readings = List.filled_by(100, i => if i % 10 == 5 { 11.0 } else { 10.0 })
  expect noise_of(readings).is_near(0.3, 0.001)
}
