use std::process::Command;
use std::time::{Duration, Instant};
use stet_stitches::{
    grade, stet, Design, Gauge, Inches, Layout, Measurement, Pattern, PerInch, Pin, Problem,
    Repeat, SlopeRule,
};

/// Takes each size's heights and widths, in whole inches.
fn design(per_inch: i64, max_step: i64, sizes: &[Vec<(i64, i64)>]) -> Design {
    let per_inch = PerInch::from_units(per_inch * 10_000);
    let measure = |&(height, width): &(i64, i64)| Measurement {
        height: Inches::from_units(height * 10_000),
        width: Inches::from_units(width * 10_000),
    };
    Design {
        gauge: Gauge { stitches_per_inch: per_inch, rows_per_inch: per_inch },
        patterns: vec![Pattern {
            repeat: Repeat { stitches: 7, edge_stitches: 2 },
            max_filler: 0,
            marked_points: vec![0],
        }],
        slopes: vec![SlopeRule { period: 2, offset: 1, max_step }; sizes[0].len() - 1],
        sizes: sizes.iter().map(|outline| outline.iter().map(measure).collect()).collect(),
        pins: vec![],
    }
}

#[test]
fn the_charts_make_a_size_by_row_matrix() {
    let charts = grade(&design(2, 1, &[vec![(0, 8), (2, 10)], vec![(0, 12), (3, 10)]])).unwrap();
    let matrix: Vec<Vec<i64>> =
        charts.iter().map(|chart| chart.rows.iter().map(|row| row.stitches).collect()).collect();
    assert_eq!(matrix, [vec![16, 18, 18, 20, 20], vec![23, 23, 23, 23, 23, 21, 21]]);
    assert_eq!(charts[1].points[0].width_error, "-0.5".parse().unwrap());
}

#[test]
fn a_steep_slope_is_refused_with_its_size() {
    let result = grade(&design(2, 1, &[vec![(0, 8), (2, 10)], vec![(0, 8), (2, 11)]]));
    let Err(stet::Error::Failed(problem)) = result else { panic!("got {result:?}") };
    assert_eq!(problem, Problem::TooSteep { size: 1, slope: 0, needed: 3, possible: 2 });
}

#[test]
fn a_steep_run_is_refused_with_its_slopes() {
    let straight = vec![(0, 30), (2, 30), (4, 30), (6, 30), (8, 30), (10, 30)];
    let steep = vec![(0, 30), (2, 30), (4, 30), (6, 27), (8, 24), (10, 21)];
    let result = grade(&design(1, 1, &[straight, steep]));
    let Err(stet::Error::Failed(problem)) = result else { panic!("got {result:?}") };
    assert_eq!(
        problem,
        Problem::RunTooSteep { size: 1, first_slope: 2, last_slope: 3, needed: 3, possible: 2 }
    );
}

fn pattern(stitches: i64, edge_stitches: i64, max_filler: i64, point: usize) -> Pattern {
    Pattern { repeat: Repeat { stitches, edge_stitches }, max_filler, marked_points: vec![point] }
}

#[test]
fn a_point_has_a_layout_for_each_pattern_that_marks_it() {
    let mut piece = design(5, 1, &[vec![(0, 20), (20, 20)]]);
    piece.patterns = vec![pattern(4, 3, 0, 1), pattern(18, 3, 4, 1)];
    let points = &grade(&piece).unwrap()[0].points;
    let rib = Layout { pattern: 0, repeats: 24, filler: 0 };
    assert!(points[0].layouts.is_empty());
    assert_eq!(points[1].layouts, [rib, Layout { pattern: 1, repeats: 5, filler: 3 }]);
}

fn refusal(piece: &Design) -> Problem {
    let Err(stet::Error::Failed(problem)) = grade(piece) else { panic!("it wasn't refused") };
    problem
}

#[test]
fn a_clash_is_refused_between_sizes_or_in_one() {
    let sizes = [vec![(0, 200), (2, 204), (4, 197)], vec![(0, 199), (8, 199), (16, 198)]];
    let mut piece = design(1, 1, &sizes);
    piece.gauge.stitches_per_inch = "0.5".parse().unwrap();
    piece.patterns = vec![pattern(8, 0, 0, 0), pattern(8, 2, 0, 2)];
    assert_eq!(refusal(&piece), Problem::SizesClash);

    piece.sizes[1][2].width = piece.sizes[1][1].width;
    assert_eq!(refusal(&piece), Problem::PatternsClash { size: 1, point: 2 });
}

#[test]
fn a_pin_is_met_or_refused() {
    let mut piece = design(5, 1, &[vec![(0, 8), (10, 12)]]);
    piece.pins = vec![Pin { size: 0, point: 0, stitches: 44 }];
    assert_eq!(grade(&piece).unwrap()[0].rows[0].stitches, 44);

    piece.pins.push(Pin { size: 1, point: 0, stitches: 44 });
    assert_eq!(refusal(&piece), Problem::BadPin { pin: 1 });
    assert_eq!(refusal(&piece).to_string(), "pin 1 can't be used");
}

#[test]
fn a_number_out_of_range_is_rejected() {
    let mistakes: [fn(&mut Design); 17] = [
        |piece| piece.gauge.rows_per_inch = PerInch::from_units(0),
        |piece| piece.patterns[0].repeat.stitches = 0,
        |piece| piece.slopes[0].offset = 2,
        |piece| piece.slopes[0].max_step = 0,
        |piece| piece.sizes[0][1].width = Inches::from_units(-1),
        |piece| piece.sizes[0][1].height = Inches::from_units(i64::MAX),
        |piece| piece.sizes[0][1].width = Inches::from_units(100_000_001),
        |piece| piece.gauge.stitches_per_inch = PerInch::from_units(1_000_001),
        |piece| piece.patterns[0].repeat.stitches = 1_000_001,
        |piece| piece.patterns[0].repeat.edge_stitches = -1,
        |piece| piece.patterns[0].repeat.edge_stitches = 1_000_001,
        |piece| piece.patterns[0].max_filler = -1,
        |piece| piece.patterns[0].max_filler = 1_000_001,
        |piece| piece.slopes[0].period = 1_000_001,
        |piece| piece.slopes[0].max_step = 1_000_001,
        |piece| piece.pins.push(Pin { size: 0, point: 0, stitches: 0 }),
        |piece| piece.pins.push(Pin { size: 0, point: 0, stitches: 1_000_001 }),
    ];
    for mistake in mistakes {
        let mut piece = design(2, 1, &[vec![(0, 8), (2, 10)]]);
        mistake(&mut piece);
        let Err(stet::Error::Call(error)) = grade(&piece) else { panic!("accepted {piece:?}") };
        assert_eq!(error.kind, stet::ErrorKind::InvalidArgument);
    }
}

#[test]
fn a_rejected_count_is_worded_with_its_limit() {
    let mut piece = design(2, 1, &[vec![(0, 8), (2, 10)]]);
    piece.patterns[0].max_filler = 1_000_001;
    let error = grade(&piece).unwrap_err().to_string();
    assert!(error.contains("0 <= it <= max_count (max_count is 1000000)"), "{error}");
}

#[test]
fn ten_sizes_at_the_largest_length_and_gauge() {
    let sizes: Vec<_> =
        (0..10).map(|size| vec![(0, 10_000 - size), (5_000, size), (10_000, 10_000)]).collect();
    for (stitches, edge_stitches) in [(7, 2), (999_999, 0), (1_000_000, 1_000_000)] {
        let mut piece = design(100, 1_000_000, &sizes);
        piece.patterns[0].repeat = Repeat { stitches, edge_stitches };
        for chart in grade(&piece).unwrap() {
            assert_eq!(chart.rows.len(), 1_000_001);
            assert_eq!((chart.rows[0].stitches - edge_stitches) % stitches, 0);
            assert!((chart.rows[1_000_000].stitches - 1_000_000).abs() <= 1);
        }
    }
}

#[test]
fn ten_sizes_with_the_largest_patterns_and_counts() {
    let sizes: Vec<_> =
        (0..10).map(|size| vec![(0, 9_991 + size), (10_000, 9_991 + size)]).collect();
    let mut piece = design(100, 1_000_000, &sizes);
    piece.patterns = vec![
        pattern(1_000_000, 0, 0, 0),
        pattern(999_999, 5, 0, 1),
        pattern(999_997, 1_000_000, 1_000_000, 1),
    ];
    for chart in grade(&piece).unwrap() {
        assert_eq!(chart.rows[1_000_000].stitches, 5_000_000);
        assert_eq!(chart.points[1].layouts[1], Layout { pattern: 2, repeats: 4, filler: 6 });
    }
}

/// Each ledge is a stitch at each side, and waits a million rows, which is the most that it can.
fn ledges(count: i64) -> Design {
    let mut piece = design(1, 1, &[(0..=count).map(|point| (0, 8 + point % 2 * 2)).collect()]);
    piece.slopes.fill(SlopeRule { period: 1_000_000, offset: 0, max_step: 1 });
    piece
}

#[test]
fn over_forty_billion_rows_end_only_the_call() {
    let Err(stet::Error::Call(error)) = grade(&ledges(40_001)) else { panic!("it wasn't stopped") };
    assert_eq!(error.kind, stet::ErrorKind::Aborted);
    assert!(error.to_string().contains("too large for memory"), "{error}");
    assert_eq!(grade(&ledges(1)).unwrap()[0].rows.len(), 1_000_001);
}

#[test]
fn the_caller_can_limit_the_memory_for_rows() {
    let result = stet::Limits::new().memory(16 << 20).run(|| grade(&ledges(10)));
    let Err(stet::Error::Call(error)) = result else { panic!("it wasn't stopped") };
    assert_eq!(error.kind, stet::ErrorKind::TooLarge);
}

#[test]
fn the_caller_can_limit_the_time() {
    let result = stet::Limits::new().time(Duration::from_millis(1)).run(|| grade(&ledges(20)));
    let Err(stet::Error::Call(error)) = result else { panic!("it wasn't stopped") };
    assert_eq!(error.kind, stet::ErrorKind::TimedOut);
}

/// Most choices of odd and even sizes are impossible here, and have to be dismissed quickly.
#[test]
fn very_wide_sizes_that_all_cross() {
    let mut piece = design(100, 1, &vec![vec![(0, 0), (0, 0)]; 10]);
    piece.patterns[0].marked_points.clear();
    for (size, outline) in (0..).zip(&mut piece.sizes) {
        outline[0].width = Inches::from_units(99_000_000 + size);
        outline[1].width = Inches::from_units(99_000_000 - size);
    }
    let started = Instant::now();
    let charts = grade(&piece).unwrap();
    assert!(started.elapsed() < Duration::from_secs(10));
    assert!(charts.iter().flat_map(|chart| &chart.rows).all(|row| row.stitches == 990_000));
}

/// The last size is far narrower than the edge stitches, so a very large error has to be allowed.
#[test]
fn very_wide_sizes_that_cross_at_a_marked_point() {
    let mut piece = design(100, 1, &vec![vec![(0, 0), (0, 0)]; 10]);
    piece.patterns[0].repeat = Repeat { stitches: 3, edge_stitches: 495_000 };
    for (size, outline) in (0..).zip(&mut piece.sizes[..9]) {
        outline[0].width = Inches::from_units(99_000_000 + size);
        outline[1].width = Inches::from_units(99_000_000 - size);
    }
    let charts = stet::Limits::new().time(Duration::from_secs(10)).run(|| grade(&piece)).unwrap();
    assert!(charts[..9].iter().flat_map(|chart| &chart.rows).all(|row| row.stitches == 990_000));
    assert_eq!(charts[9].rows[0].stitches, 495_003);
}

/// All but the cast-on share row 1, so none of these points can change its count alone.
#[test]
fn forty_thousand_points_on_one_row() {
    let mut piece = design(5, 1, &[vec![(0, 0); 40_001]]);
    piece.patterns[0].marked_points.clear();
    for (point, drawn) in (0..).zip(&mut piece.sizes[0]) {
        drawn.width = Inches::from_units(200_000 - point);
    }
    assert_eq!(refusal(&piece), Problem::LedgeTooFine { size: 0, point: 4_001 });

    piece.gauge.rows_per_inch = "0.1".parse().unwrap();
    for (point, drawn) in (0..).zip(&mut piece.sizes[0]) {
        drawn.height = Inches::from_units(point);
    }
    let charts = stet::Limits::new().time(Duration::from_secs(10)).run(|| grade(&piece)).unwrap();
    assert_eq!(charts[0].rows.len(), 2);
}

#[test]
fn forty_thousand_pins_of_a_million_stitches() {
    let mut piece = design(5, 1, &[(0..40_000).map(|point| (point / 4, 20)).collect()]);
    piece.patterns.clear();
    piece.pins = (0..40_000).map(|point| Pin { size: 0, point, stitches: 1_000_000 }).collect();
    let charts = stet::Limits::new().time(Duration::from_secs(10)).run(|| grade(&piece)).unwrap();
    assert!(charts[0].rows.iter().all(|row| row.stitches == 1_000_000));

    piece.pins[30_000].stitches -= 2;
    let problem = stet::Limits::new().time(Duration::from_secs(10)).run(|| refusal(&piece));
    assert_eq!(problem, Problem::BadPin { pin: 30_000 });
}

#[test]
fn a_hundred_sizes_stay_in_order() {
    let sizes: Vec<Vec<_>> = (0..100)
        .map(|size| (0..10).map(|point| (3 * point, 14 + size + point % 3)).collect())
        .collect();
    let charts = grade(&design(5, 1, &sizes)).unwrap();
    for pair in charts.windows(2) {
        for (narrower, wider) in pair[0].points.iter().zip(&pair[1].points) {
            assert!(narrower.stitches <= wider.stitches);
        }
    }
}

#[test]
fn the_caller_prints_ten_sizes() {
    let output = Command::new(env!("CARGO_BIN_EXE_sweater")).output().unwrap();
    let text = String::from_utf8(output.stdout).unwrap();
    assert!(output.status.success());
    assert_eq!(text.matches("Size ").count(), 10);
    assert!(text.starts_with("Size XXS\n  cast on 86\n"));
    assert!(text.contains("  dec 1 each side on row 21 and every 12 rows, 3 times in all\n"));
}
