expect Figure.nearest(-12_345_000_000, 1).text() == "−12.3"
expect Figure.nearest(-40_000_000, 1).text() == "0.0"
