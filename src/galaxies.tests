test "the classes cover the ends of the magnitude scale" {
  expect class_of(-30.0) == 0 and class_of(99.9) == class_count - 2
  expect class_of(100.0) == class_count - 1
}
