import ./helpers { mismatches }

test "a stand-in may move, repeat or add a %m, even if it has to use every argument" {
  (stand_in, original) = each(
    (`%m: "%2$s", Block %1$u`, `block %u in "%s": %m`),
    ("%m %u %s %m", `block %u in "%s": %m`),
    (`"%s": %m`, `cannot load "%s"`),
    ("%m", "%m, %m"),
    ("%m", "failed"),
  )

  expect parse(stand_in, :percent)
    .can_stand_in_for(parse(original, :percent), must_use_all: each(false, true))
}

test "a stand-in may drop %m, unless it has to use every argument" {
  original = parse(each(`cannot write "%s": %m`, "%m %s %m"), :percent)
  (source, style) = each(
    (`"%s": m`, Style.percent),
    ("%s %%m", Style.percent),
    (`{} %m`, Style.brace),
    ("%s", Style.operator),
  )

  stand_in = parse(source, style)
  expect stand_in.can_stand_in_for(original)
  expect stand_in.mismatches_with(original, must_use_all: true) == [:no_system_error]
}

// A %m doesn't stand in for an argument.
test mismatches {
  "%m: %s", :percent, `block %u in "%s": %m`, :percent => [:wrong_type(:position(0), :integer(:int), :text)]
  "%m %2$s", :percent, "%u %s", :percent               => [:skipped(:position(0))]
  "%s", :percent, "%m", :percent                       => [:not_passed(:position(0))]
}

// Python raises on `"failed: %m" % {"file": …}`.
test mismatches {
  "failed: %m", :percent, "%(file)s failed", :percent  => [:system_error_with_names]
  "failed: %m", :percent, "%(file)s failed", :operator => [:system_error_with_names]
  "failed: %m", :percent, `{file.name} failed`, :brace => [:system_error_with_names]
  "failed: %m", :percent, `{0:s} {file}`, :brace       => []
  "failed: %m", :percent, "%s failed", :operator       => []
}
