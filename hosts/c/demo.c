// A control loop with a simulated robot in place of the serial ports. The robot drives a tight
// curve past a black post. Its sensor has its own clock, its packets are up to 2 ms late, and its
// wheel data stops after 0.75 seconds.
//
// Given a file's name, it also draws the first corrected sweep there as an SVG, before and after.
#include <math.h>
#include <stdio.h>

#include "robot.h"

static Robot robot = {
    .speed = 800, .turn_rate = 2.5, .has_post = true, .post_x = -600, .post_y = 1100, .sensor_start = 70000000};

static bool is_corrected(const sweeps_Sweep *sweep) { return sweep->correction.kind == sweeps_Correction_corrected; }

static const char *label(const sweeps_Sweep *sweep) {
  if (is_corrected(sweep)) return "corrected";
  return sweep->correction.uncorrected == sweeps_Uncovered_clock_unknown ? "clock unknown" : "uncorrected";
}

// Angles are measured from the sensor's zero mark, which needn't point straight ahead.
static void print_way_ahead(const sweeps_Sweep *sweep) {
  sweeps_Clearance ahead = sweeps_Sweep_clearance(sweep, -robot.build.sensor_heading, 1500);
  if (ahead.kind == sweeps_Clearance_clear_to) printf("  ahead: %4.0f mm", ahead.clear_to);
  else printf("  ahead: unknown");
}

// The time is when the sweep ended, on the control program's clock.
static void print_sweep(const sweeps_Sweep *sweep) {
  if (sweep->clock_offset.is_some) printf("%4.0f ms", (sweep->end_time + sweep->clock_offset.value) / 1e3);
  else printf("   ? ms");
  printf("  %-13s  %3zu points  walls off by %3.0f mm", label(sweep), sweep->points.size, robot_wall_error(&robot, sweep));
  print_way_ahead(sweep);
  printf("  blind:");
  for (size_t i = 0; i < sweep->blind.size; i++) {
    printf(" %.1f-%.1f", sweep->blind.data[i].first / 100.0, sweep->blind.data[i].last / 100.0);
  }
  putchar('\n');
}

static double radians(int64_t hundredths) { return hundredths * M_PI / 18000; }

static bool draw_sweep(const sweeps_Sweep *sweep, const char *path) {
  FILE *file = fopen(path, "w");
  if (!file) return false;
  fputs("<svg xmlns='http://www.w3.org/2000/svg' viewBox='-4000 -4000 8000 8000' font-family='sans-serif'>\n"
        "<rect x='-4000' y='-4000' width='8000' height='8000' fill='white'/>\n"
        "<text x='-3850' y='-3700' font-size='220'><tspan fill='#d55e00'>as reported</tspan>, "
        "<tspan fill='#0072b2'>corrected</tspan>, <tspan fill='#888'>blind</tspan></text>\n"
        "<g transform='scale(1 -1)'>\n", file);

  for (size_t i = 0; i < sweep->blind.size; i++) {
    double from = radians(sweep->blind.data[i].first), to = radians(sweep->blind.data[i].last);
    fprintf(file, "<path d='M0 0 L%.0f %.0f A3500 3500 0 %d 1 %.0f %.0fZ' fill='#ddd'/>\n", 3500 * cos(from),
            3500 * sin(from), to - from > M_PI, 3500 * cos(to), 3500 * sin(to));
  }
  for (size_t i = 0; i < sweep->points.size; i++) {
    sweeps_Point point = sweep->points.data[i];
    sweeps_Reading raw = sweep->readings.data[point.reading];
    fprintf(file, "<circle cx='%.0f' cy='%.0f' r='14' fill='#d55e00'/>", raw.distance.value * cos(radians(raw.angle)),
            raw.distance.value * sin(radians(raw.angle)));
    fprintf(file, "<circle cx='%.0f' cy='%.0f' r='14' fill='#0072b2'/>\n", point.x, point.y);
  }

  fputs("<path d='M150 0 L-100 90 L-100 -90Z'/></g></svg>\n", file);
  bool has_failed = ferror(file);
  return fclose(file) == 0 && !has_failed;
}

// Without sweeps_TRY, a setting that's out of range would abort the program.
static bool start(const sweeps_Settings *settings, sweeps_Builder *builder) {
  if (sweeps_TRY(NULL, sweeps_Builder_new(settings, builder)) == sweeps_RETURNED) return true;
  fprintf(stderr, "Bad settings: %s\n", sweeps_stopped());
  return false;
}

int main(int argc, char **argv) {
  const char *picture = argc > 1 ? argv[1] : NULL;
  int status = 0;

  sweeps_Settings settings = sweeps_Settings_new(0.05, 250);
  settings.sensor_forward = 80;
  settings.sensor_has_own_clock = true;
  settings.fixed_delay = 1000;
  robot.build = settings;

  sweeps_Builder builder;
  if (!start(&settings, &builder)) return 1;

  enum { PACKETS = 316 };
  for (int n = 1; n <= PACKETS; n++) {
    Traffic traffic = robot_step(&robot);
    int64_t now = traffic.due_time + n % 5 * 500;
    sweeps_NothingOrBadArrivalTime arrived =
        sweeps_Builder_push_bytes_at(&builder, (sweeps_Bytes){traffic.packet, sizeof traffic.packet}, now);
    if (arrived.kind != sweeps_NothingOrBadArrivalTime_ok) fputs("Some bytes had a bad arrival time.\n", stderr);
    if (traffic.has_wheels && traffic.wheel_time < 750000) {
      sweeps_NothingOrBadWheelTime pushed =
          sweeps_Builder_push_wheels(&builder, traffic.wheel_time, traffic.left_ticks, traffic.right_ticks);
      if (pushed.kind != sweeps_NothingOrBadWheelTime_ok) fputs("A wheel sample had a bad time.\n", stderr);
    }
    if (n == PACKETS) sweeps_Builder_flush(&builder);

    sweeps_SweepList ready = sweeps_Builder_take_sweeps(&builder);
    for (size_t i = 0; i < ready.size; i++) {
      print_sweep(&ready.data[i]);
      if (!picture || !is_corrected(&ready.data[i])) continue;
      if (!draw_sweep(&ready.data[i], picture)) {
        perror(picture);
        status = 1;
      }
      picture = NULL;
    }
    sweeps_drop_SweepList(&ready);
  }

  sweeps_drop_Builder(&builder);
  return status;
}
