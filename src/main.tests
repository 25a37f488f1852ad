// These tests run the real main on a simulated machine.
import random
import server/scenarios { CommandResult, run_command, write_file }
import ./model
import ./storms { Layout, Storm }
import ./untidy

const county_file: Str = embed "../example/county.json"
const segments_file: Str = embed "../example/segments.csv"
const forecast_file: Str = embed "../example/forecast.csv"
const trucks_file: Str = embed "../example/trucks.csv"
const example_trips: Str = embed "../example/trips.txt"
const example_plan: Str = embed "../example/plan.txt"

fn with_example(scene: fn()) {
  scenarios.run(
    main,
    autostart: false,
    files: [("c.json", county_file), ("s.csv", segments_file), ("f.csv", forecast_file)],
    scene,
  )
}

fn plan_with(stock: Str) -> CommandResult { run_command("c.json s.csv f.csv --stock {stock}") }

fn refusal(message: Str) -> CommandResult {
  CommandResult { exit_code: 2, stderr: "saltplan: {message}\n" }
}

test "the example's plan" with scenarios {
  with_example(() => {
    expect plan_with("1.5") == CommandResult { stdout: example_plan }

    loads = example_plan.cut_text("TRUCK LOADS").1 else panic("the plan has loads")
    expect plan_with("1.5 --loads-only") == CommandResult { stdout: "TRUCK LOADS{loads}" }
  })
}

test "a shed with just enough is emptied, and an empty one issues nothing" with scenarios {
  with_example(() => {
    expect plan_with("1.511").stdout.ends_with("3,022 lb in stock, 3,022 lb issued, 0 lb left.\n")
    expect plan_with("0").stdout.contains("0 lb in stock, 0 lb issued, 0 lb left.\nSHORT")
  })
}

test "a bad stock is refused" with scenarios {
  with_example(() => {
    for stock in ["-1", "lots", "0.0001", "1000000001"] {
      result = plan_with(stock)
      expect result.exit_code == 2 and result.stdout == "" and result.stderr.contains("--stock")
    }
  })
}

test "a bad file is named, and no plan is printed" with scenarios {
  with_example(() => {
    expect run_command("x s.csv f.csv --stock 1") == refusal("x: no such file or folder")

    write_file("f.csv", forecast_file.replace("frost", "hail"))
    expect plan_with("1") == refusal("f.csv: the chart has no weather called hail, on line 2")

    write_file("s.csv", segments_file.replace(",90,", ",190,"))
    expect plan_with("1") == refusal("s.csv: shade: must be 0 to 100, on line 5")

    write_file("c.json", county_file.replace(`"from": 25`, `"from": 45`))
    expect plan_with("1")
      == refusal("c.json: chart row 5 can never apply: list a weather's rows warmest first")
  })
}

fn trips_with(trucks_text: Str, more: Str = "") -> CommandResult {
  write_file("t.csv", trucks_text)
  plan_with("1.5 --trucks t.csv{more}")
}

test "the example's trips come just before its loads" with scenarios {
  with_example(() => {
    (route_sheets, some(loads)) = example_plan.cut_text("TRUCK LOADS") else panic("it has loads")
    ending = "{example_trips}TRUCK LOADS{loads}"
    expect trips_with(trucks_file) == CommandResult { stdout: route_sheets + ending }
    expect trips_with(trucks_file, " --loads-only") == CommandResult { stdout: ending }
  })
}

test "a bad trucks file is named, and no plan is printed" with scenarios {
  with_example(() => {
    expect plan_with("1.5 --trucks x") == refusal("x: no such file or folder")
    expect trips_with(trucks_file.replace("Hills", "hills"))
      == refusal("t.csv: there's no route called hills, on line 2")
    expect trips_with(trucks_file.replace("Hills", "Valley"))
      == refusal("t.csv: route Valley is listed again, on line 3")
    expect trips_with(trucks_file.replace("Valley,1000", "Valley,499")) == refusal(
      "t.csv: truck Truck 12 holds 499 lb and 50 gal, but Highway 9 at 01:00+1 needs 500 lb and 0 gal"
    )
  })
}

data Files { county: Text, segments: Text, forecast: Text }

fn files_for(storm: Storm, layout: Layout) -> Files {
  Files {
    county: storms.county_file,
    segments: storm.segments_file(),
    forecast: storm.forecast_file(layout),
  }
}

fn expect_plan(files: Files, stock: Str, plan_text: Str) {
  with_example(() => {
    write_file("c.json", files.county)
    write_file("s.csv", files.segments)
    write_file("f.csv", files.forecast)
    expect plan_with(stock) == CommandResult { stdout: plan_text }
  })
}

fn expect_plain_plan(storm: Storm, files: Files, line_ending: Str, percent_in_stock: Int) {
  tons = Thousandths.units(model.wanted(storm) * percent_in_stock / 200)
  ended = Files {
    ..files,
    segments: files.segments.replace("\n", line_ending),
    forecast: files.forecast.replace("\n", line_ending),
  }

  expect_plan(ended, "{tons}", model.printed_plan(storm, 2 * tons.units))
}

test "a generated storm gets the plain model's plan" (seed: u32, layout: Layout) with scenarios {
  var rng = random.new(seed)
  storm = storms.generate(edit rng, 1 + rng.below(40), 1 + rng.below(12))
  ending = if seed % 3 == 0 { "\r\n" } else { "\n" }
  expect_plain_plan(storm, files_for(storm, layout), ending, rng.below(120))
}

test "so does a long storm, and one over many segments" with scenarios {
  (count, hours) = each((3, 300), (1100, 2))
  var rng = random.new(count)
  storm = storms.generate(edit rng, count, hours)
  expect_plain_plan(storm, files_for(storm, each(Layout.all)), "\n", 66)
}

fn example() -> Files {
  Files { county: county_file, segments: segments_file, forecast: forecast_file }
}

fn expect_example_plan(files: Files) { expect_plan(files, "1.5", example_plan) }

test "a no-break space after a route's name doesn't make a second truck" with scenarios {
  pasted = segments_file.replace("bridge,Valley", "bridge,Valley\u{a0}")
  expect_example_plan(Files { ..example(), segments: pasted })
}

test "a space after a weather in the chart doesn't hide its rows" with scenarios {
  expect_example_plan(Files { ..example(), county: county_file.replace(`"frost"`, `"frost "`) })
}

// `change` is given the files of a small storm, and they still have to get its plain plan.
fn expect_no_difference(seed: u32, change: fn(edit random.Rng, edit Files)) {
  var rng = random.new(seed)
  storm = storms.generate(edit rng, 1 + rng.below(6), 1 + rng.below(3))
  var files = files_for(storm, Layout.all[rng.below(Layout.all.size)])
  change(edit rng, edit files)
  expect_plain_plan(storm, files, if seed % 3 == 0 { "\r\n" } else { "\n" }, 66)
}

test "no kind of space around a name, in any file, changes the plan" (seed: u32) with scenarios {
  expect_no_difference(seed, (edit rng, edit files) => {
    space = untidy.spaces[rng.below(untidy.spaces.size)]
    if rng.below(2) == 0 {
      files.county = untidy.with_spaced_weathers(edit rng, files.county, space)
    }

    if rng.below(2) == 0 {
      files.segments = untidy.with_spaced_names(edit rng, files.segments, [0, 1], space)
    }

    if rng.below(2) == 0 {
      files.forecast = untidy.with_spaced_names(edit rng, files.forecast, [0, 4], space)
    }
  })
}

test "a blank row is ignored, even if it has spaces or is above the header" with scenarios {
  (above, below) = each(("", " \n"), ("", ",,\n"), (",,,,,,,\n", ""))
  expect_example_plan(
    each(
      Files { ..example(), segments: above + segments_file + below },
      Files { ..example(), forecast: above + forecast_file + below },
    )
  )
}

test "no blank row changes the plan, wherever it is" (seed: u32) with scenarios {
  expect_no_difference(seed, (edit rng, edit files) => {
    files.segments = untidy.with_blank_rows(edit rng, files.segments)
    files.forecast = untidy.with_blank_rows(edit rng, files.forecast)
  })
}

test "a space beside a cell's quotes is ignored" with scenarios {
  (before, after) = each((" ", ""), ("", " "))
  expect_example_plan(
    each(
      Files { ..example(), segments: segments_file.replace("Hills", "{before}\"Hills\"{after}") },
      Files { ..example(), forecast: forecast_file.replace("frost", "{before}\"frost\"{after}") },
    )
  )
}

test "two extra columns may have the same name" with scenarios {
  noted = segments_file.replace("\n", ",icy,\n").replace("stream,icy,", "stream,note,note")
  expect_example_plan(Files { ..example(), segments: noted })
}

test "no extra column changes the plan, in any order of columns" (seed: u32) with scenarios {
  expect_no_difference(seed, (edit rng, edit files) => {
    files.segments = untidy.with_extra_columns(edit rng, files.segments)
    files.forecast = untidy.with_extra_columns(edit rng, files.forecast)
  })
}
