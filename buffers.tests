import ./helpers { mismatches }

// A stand-in can't read past the end of a buffer that has no NUL.
test mismatches {
  "%-8.3s", :percent, "%.4s", :percent          => []
  "%1$.9s %1$s", :percent, "%1$s", :percent     => []
  "%1$.4s", :percent, "%1$.4s %1$.2s", :percent => []
  "%2$9.*1$s", :percent, "%.*s", :percent       => []
  "%s", :percent, "%.4s", :percent              => [:may_overread(:position(0))]
  "%.5ls", :percent, "%.4ls", :percent          => [:may_overread(:position(0))]
  "%1$s %1$.5s", :percent, "%.4s", :percent     => [:may_overread(:position(0))]
  "%*s", :percent, "%.*s", :percent             => [:may_overread(:position(1))]
  "%d %.4s", :percent, "%.*s", :percent         => [:may_overread(:position(1))]
  "%3$.*1$s %2$d", :percent, "%*.*s", :percent  => [:may_overread(:position(2))]
}

// Only `printf` could.
test mismatches {
  "%s", :operator, "%.10s", :operator => []
  "%s", :operator, "%.10s", :percent  => []
}
