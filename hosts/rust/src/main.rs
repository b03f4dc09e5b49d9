//! Prints the back of a sweater in ten sizes. The library finds the numbers, and this words them.

use stet_stitches::{
    grade, Chart, Design, Gauge, Inches, Measurement, Pattern, Repeat, Rhythm, SlopeRule,
};

type Result<T> = std::result::Result<T, Box<dyn std::error::Error>>;

const SIZES: [&str; 10] = ["XXS", "XS", "S", "M", "L", "XL", "2X", "3X", "4X", "5X"];

/// Each point's name, its height and width in the smallest size, and what each size adds to those.
const OUTLINE: [(&str, [f64; 2], [f64; 2]); 7] = [
    ("hem", [0.0, 16.0], [0.0, 2.0]),
    ("waist", [6.0, 14.0], [0.125, 2.0]),
    ("bust", [12.0, 16.0], [0.25, 2.0]),
    ("underarm", [14.0, 16.0], [0.25, 2.0]),
    ("bind-off", [14.0, 14.5], [0.25, 1.5]),
    ("armhole", [16.0, 12.5], [0.625, 0.625]),
    ("shoulder", [21.0, 12.5], [0.75, 0.625]),
];

fn sweater_back() -> Result<Design> {
    let right_side_rows = |max_step| SlopeRule { period: 2, offset: 1, max_step };
    Ok(Design {
        gauge: Gauge { stitches_per_inch: "5.5".parse()?, rows_per_inch: "7.5".parse()? },
        patterns: vec![Pattern {
            repeat: Repeat { stitches: 7, edge_stitches: 2 },
            max_filler: 0,
            marked_points: vec![0, 2],
        }],
        slopes: [1, 1, 1, 20, 2, 1].map(right_side_rows).to_vec(),
        sizes: (0..SIZES.len()).map(outline).collect(),
        pins: vec![],
    })
}

fn outline(size: usize) -> Vec<Measurement> {
    let inches = |smallest: f64, growth: f64| {
        Inches::from_units(((smallest + growth * size as f64) * 10_000.0).round() as i64)
    };
    OUTLINE
        .iter()
        .map(|&(_, [height, width], [taller, wider])| Measurement {
            height: inches(height, taller),
            width: inches(width, wider),
        })
        .collect()
}

fn describe(rhythm: &Rhythm) -> String {
    let verb = if rhythm.step > 0 { "inc" } else { "dec" };
    let action = format!("{verb} {} each side on row {}", rhythm.step.abs(), rhythm.first_row);
    match rhythm.times {
        1 => action,
        times => format!("{action} and every {} rows, {times} times in all", rhythm.interval),
    }
}

fn print_chart(chart: &Chart) {
    println!("  cast on {}", chart.rows[0].stitches);
    for (index, (point, (name, ..))) in chart.points.iter().zip(OUTLINE).enumerate() {
        println!(
            "    {name}: row {}, {} sts (width off by {} in, height by {} in)",
            point.row, point.stitches, point.width_error, point.height_error
        );
        for rhythm in chart.slopes.get(index).into_iter().flatten() {
            println!("  {}", describe(rhythm));
        }
    }
}

fn main() -> Result<()> {
    for (name, chart) in SIZES.iter().zip(grade(&sweater_back()?)?) {
        println!("Size {name}");
        print_chart(&chart);
    }
    Ok(())
}
