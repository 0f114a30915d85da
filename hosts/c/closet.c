// A daemon for a closet of three computers, which prints what it does in one bad evening.
// The battery and the commands are simulated. A real daemon would replace `read_battery` and `run`.
#include <inttypes.h>
#include <stdio.h>
#include "outage.h"

#define COUNT(array) (sizeof(array) / sizeof(array)[0])
#define IDS(...) {(int64_t[]){__VA_ARGS__}, COUNT(((int64_t[]){__VA_ARGS__})), 0}

enum { NAS, TOWER, MINI, MACHINES };
enum { DISKS, DATABASE, HOME_CONTROL, DNS, PHOTOS, GAMES, SERVICES };
enum { POLL_TIME = 5, FULL_CHARGE = 90000, SWITCH_WATTS = 8, CHARGER_WATTS = 60 };

static const char *machine_names[] = {"nas", "tower", "mini"};
static const char *service_names[] = {"disks", "database", "home-control", "dns", "photos", "games"};

static outage_Machine machines[] = {
  [NAS] = {.watts = 40, .memory = 4000, .boot_time = 90, .halt_time = 20},
  [TOWER] = {.watts = 120, .memory = 16000, .boot_time = 60, .halt_time = 15},
  [MINI] = {.watts = 20, .memory = 2000, .boot_time = 30, .halt_time = 10},
};

// The disks and the database become essential, because home control needs them.
static outage_Service services[] = {
  [DISKS] = {.importance = outage_Importance_normal, .start_time = 10, .stop_time = 20,
             .memory = 500, .home = NAS},
  [DATABASE] = {.importance = outage_Importance_normal, .start_time = 20, .stop_time = 45,
                .memory = 2000, .needs = IDS(DISKS), .home = TOWER, .can_move_to = IDS(NAS)},
  [HOME_CONTROL] = {.importance = outage_Importance_essential, .start_time = 15, .stop_time = 20,
                    .memory = 1000, .needs = IDS(DATABASE), .home = TOWER, .can_move_to = IDS(NAS, MINI)},
  [DNS] = {.importance = outage_Importance_essential, .start_time = 5, .stop_time = 5,
           .memory = 100, .home = MINI, .can_move_to = IDS(NAS, TOWER)},
  [PHOTOS] = {.importance = outage_Importance_normal, .start_time = 20, .stop_time = 30,
              .memory = 2000, .needs = IDS(DISKS), .home = NAS},
  [GAMES] = {.importance = outage_Importance_optional, .start_time = 30, .stop_time = 60,
             .memory = 8000, .home = TOWER},
};

// This daemon runs on a small board beside the cluster, so `daemon_machine` is left as none.
static const outage_Setup setup = {
  .machines = {machines, MACHINES, 0},
  .services = {services, SERVICES, 0},
  .policy = {.poll_time = POLL_TIME, .margin = 60, .ride_through = 30, .shed_ahead = 1200,
             .gather_ahead = 900, .steady_time = 120, .other_watts = SWITCH_WATTS,
             .retries = 1, .retry_wait = 20, .forget_time = 600, .fallback_time = 180},
};

static bool has_power[MACHINES] = {true, true, true};

static void print_time(uint32_t now) {
  printf("%" PRIu32 ":%02" PRIu32 ":%02" PRIu32 "  ", now / 3600, now / 60 % 60, now % 60);
}

// There's a flicker, a long outage, and then a false start before the power is back for good.
static outage_Reading read_battery(uint32_t now) {
  static const uint32_t changes[] = {60, 70, 300, 5400, 5460, 5470};
  static double charge = FULL_CHARGE;
  static bool is_on_mains = true;

  uint32_t draw = SWITCH_WATTS;
  for (int i = 0; i < MACHINES; i++) draw += has_power[i] ? machines[i].watts : 0;
  charge += (is_on_mains ? CHARGER_WATTS : -(double)draw) * POLL_TIME / 3.6;
  charge = charge < 0 ? 0 : charge > FULL_CHARGE ? FULL_CHARGE : charge;

  for (size_t i = 0; i < COUNT(changes); i++) {
    if (now != changes[i]) continue;
    is_on_mains = !is_on_mains;
    print_time(now);
    printf("-- mains %s, battery at %.0f%%\n", is_on_mains ? "on" : "off", 100 * charge / FULL_CHARGE);
  }
  return (outage_Reading){.now = now, .is_on_mains = is_on_mains, .charge = (uint32_t)charge, .draw = draw};
}

// A command has only FAILED if no process of the service is left, or the machine is really off.
typedef enum { DONE, UNFINISHED, FAILED } Outcome;

// A real daemon would start the command in the background, keep polling, and report when it ends.
static Outcome run(outage_Action action) {
  static int database_starts = 0;

  switch (action.kind) {
  case outage_Action_stop: {
    bool hangs = action.stop.service == DNS && action.stop.machine == MINI;
    printf("stop %s on %s", service_names[action.stop.service], machine_names[action.stop.machine]);
    puts(hangs ? " (it hangs)" : "");
    return hangs ? UNFINISHED : DONE;
  }
  case outage_Action_start: {
    bool fails = action.start.service == DATABASE && ++database_starts == 1;
    printf("start %s on %s", service_names[action.start.service], machine_names[action.start.machine]);
    puts(fails ? " (it fails)" : "");
    return fails ? FAILED : DONE;
  }
  case outage_Action_power_off:
    printf("power off %s\n", machine_names[action.power_off]);
    has_power[action.power_off] = false;
    return DONE;
  case outage_Action_power_on:
    printf("power on %s\n", machine_names[action.power_on]);
    has_power[action.power_on] = true;
    return DONE;
  }
  return UNFINISHED;
}

// A real daemon would also keep the id of each start and power-on, to report a later crash by.
static void report(outage_Planner *planner, outage_Order order, Outcome outcome) {
  if (outcome == DONE) {
    outage_Planner_confirm(planner, order.id);
  } else if (outcome == FAILED && order.action.kind == outage_Action_start) {
    outage_Planner_report_service_down(planner, order.action.start.service, order.id);
  } else if (outcome == FAILED && order.action.kind == outage_Action_power_on) {
    outage_Planner_report_machine_down(planner, order.action.power_on, order.id);
  }
}

int main(void) {
  outage_IntOrNone running_on[SERVICES];
  for (int i = 0; i < SERVICES; i++) running_on[i] = (outage_IntOrNone){true, services[i].home};
  outage_Census census = {.machines_on = {has_power, MACHINES, 0}, .services_running_on = {running_on, SERVICES, 0}};

  outage_PlannerOrBadCensusOrBadSetup made = outage_Planner_new(&setup, &census);
  if (made.kind != outage_PlannerOrBadCensusOrBadSetup_ok) {
    fputs("The setup or the census was refused.\n", stderr);
    return 1;
  }

  outage_Planner *planner = &made.ok;
  if (outage_Planner_restart_charge(planner) > FULL_CHARGE) {
    fputs("Warning: this battery is too small for the cluster ever to restart.\n", stderr);
  }

  for (uint32_t now = 0; now < 2 * 3600; now += POLL_TIME) {
    outage_Reading reading = read_battery(now);
    outage_OrderListOrBadReading orders = outage_Planner_step(planner, &reading);
    if (orders.kind != outage_OrderListOrBadReading_ok) {
      fputs("The clock went back.\n", stderr);
      continue;
    }

    for (size_t i = 0; i < orders.ok.size; i++) {
      print_time(now);
      report(planner, orders.ok.data[i], run(orders.ok.data[i].action));
    }
    outage_drop_OrderList(&orders.ok);
  }

  outage_drop_Planner(planner);
}
