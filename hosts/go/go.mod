module report

go 1.24

require stet/election v0.0.0

replace stet/election => ../../dist/go
