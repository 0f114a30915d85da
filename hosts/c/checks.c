// Checks the parts of the C interface that the demo doesn't reach, and a very large cluster.
#include <stdio.h>
#include <stdlib.h>
#include <string.h>
#include "outage.h"

#define EXPECT(condition) \
  do { if (!(condition)) { printf("FAILED at line %d: %s\n", __LINE__, #condition); exit(1); } } while (0)

enum { MOST_MACHINES = 30, MOST_SERVICES = 600 };

static outage_Machine machines[MOST_MACHINES];
static outage_Service services[MOST_SERVICES];
static int64_t ids[MOST_SERVICES];
static bool machines_on[MOST_MACHINES];
static outage_IntOrNone running_on[MOST_SERVICES];
static outage_Setup setup;
static outage_Census census;

// Each service is essential, needs the one before it, and can run anywhere.
static void describe_chain(size_t machine_count, size_t service_count) {
  for (size_t i = 0; i < MOST_SERVICES; i++) ids[i] = (int64_t)i;
  for (size_t i = 0; i < machine_count; i++) {
    machines[i] = (outage_Machine){.watts = 10 + (uint32_t)i, .memory = 100, .boot_time = 5, .halt_time = 5};
    machines_on[i] = true;
  }
  for (size_t i = 0; i < service_count; i++) {
    services[i] = (outage_Service){
      .importance = outage_Importance_essential, .start_time = 1, .stop_time = 1, .memory = 1,
      .needs = {i ? &ids[i - 1] : ids, i ? 1 : 0, 0},
      .home = (int64_t)(i % machine_count), .can_move_to = {ids, machine_count, 0},
    };
    running_on[i] = (outage_IntOrNone){true, services[i].home};
  }
  setup = (outage_Setup){
    .machines = {machines, machine_count, 0}, .services = {services, service_count, 0},
    .policy = {.poll_time = 1, .margin = 10, .gather_ahead = 2000, .steady_time = 10},
  };
  census = (outage_Census){{machines_on, machine_count, 0}, {running_on, service_count, 0}};
}

static outage_Planner new_planner(void) {
  outage_PlannerOrBadCensusOrBadSetup made = outage_Planner_new(&setup, &census);
  EXPECT(made.kind == outage_PlannerOrBadCensusOrBadSetup_ok);
  return made.ok;
}

// At 36 W, each second takes 10 mWh.
static outage_OrderListOrBadReading step(outage_Planner *planner, uint32_t now, bool is_on_mains, uint32_t left) {
  outage_Reading reading = {.now = now, .is_on_mains = is_on_mains, .charge = left * 10, .draw = 36};
  return outage_Planner_step(planner, &reading);
}

static void obey(outage_Planner *planner, uint32_t now, bool is_on_mains, uint32_t left) {
  outage_OrderListOrBadReading orders = step(planner, now, is_on_mains, left);
  EXPECT(orders.kind == outage_OrderListOrBadReading_ok);
  for (size_t i = 0; i < orders.ok.size; i++) EXPECT(outage_Planner_confirm(planner, orders.ok.data[i].id));
  outage_drop_OrderList(&orders.ok);
}

static size_t count_machines_on(const outage_Planner *planner) {
  outage_MachineStateSlice states = outage_Planner_machines(planner);
  size_t count = 0;
  for (size_t i = 0; i < states.size; i++) count += states.data[i].kind != outage_MachineState_off;
  return count;
}

static void refusals_say_what_is_wrong(void) {
  describe_chain(3, 4);
  services[2].home = INT64_MIN;
  outage_PlannerOrBadCensusOrBadSetup made = outage_Planner_new(&setup, &census);
  EXPECT(made.kind == outage_PlannerOrBadCensusOrBadSetup_failed);
  EXPECT(made.failed.kind == outage_BadCensusOrBadSetup_BadSetup);
  EXPECT(made.failed.BadSetup.kind == outage_BadSetup_service_with_unknown_machine);
  EXPECT(made.failed.BadSetup.service_with_unknown_machine == 2);

  describe_chain(3, 4);
  machines_on[1] = false;
  made = outage_Planner_new(&setup, &census);
  EXPECT(made.kind == outage_PlannerOrBadCensusOrBadSetup_failed);
  EXPECT(made.failed.kind == outage_BadCensusOrBadSetup_BadCensus);
  EXPECT(made.failed.BadCensus.kind == outage_BadCensus_machine_is_not_on);
  EXPECT(made.failed.BadCensus.machine_is_not_on == 1);
}

static void the_plan_and_the_states_can_be_read(void) {
  describe_chain(3, 2);
  outage_Planner planner = new_planner();
  memset(services, 0xff, sizeof services);  // The planner has its own copy.
  EXPECT(!outage_Planner_plan(&planner).is_some);

  obey(&planner, 100, false, 3000);
  outage_PlanOrNone plan = outage_Planner_plan(&planner);
  EXPECT(plan.is_some && plan.value.empty_at == 3100 && plan.value.power_off_at == 3084);
  EXPECT(plan.value.stop_at.size == 2 && plan.value.stop_at.data[0] == 3082 && plan.value.stop_at.data[1] == 3080);
  outage_drop_PlanOrNone(&plan);
  EXPECT(step(&planner, 99, false, 0).kind == outage_OrderListOrBadReading_failed);

  outage_OrderListOrBadReading orders = step(&planner, 101, false, 0);
  EXPECT(orders.kind == outage_OrderListOrBadReading_ok && orders.ok.size == 2);
  outage_Order stop = orders.ok.data[0];
  outage_drop_OrderList(&orders.ok);
  outage_ServiceState state = outage_Planner_services(&planner).data[1];
  EXPECT(state.kind == outage_ServiceState_stopping && state.stopping.order == stop.id);
  EXPECT(outage_Planner_confirm(&planner, stop.id) && !outage_Planner_confirm(&planner, stop.id));
  outage_drop_Planner(&planner);
}

static void a_large_cluster_gathers_shuts_down_and_comes_back(void) {
  describe_chain(MOST_MACHINES, MOST_SERVICES);
  outage_Planner planner = new_planner();
  uint32_t now = 0;
  for (; now < 2000; now++) obey(&planner, now, false, 3500 - now);
  EXPECT(count_machines_on(&planner) == 6);
  for (; now <= 3490; now++) obey(&planner, now, false, 3500 - now);
  EXPECT(count_machines_on(&planner) == 0);

  for (; now < 4200; now++) obey(&planner, now, true, 100000);
  outage_ServiceStateSlice states = outage_Planner_services(&planner);
  for (size_t i = 0; i < MOST_SERVICES; i++) {
    EXPECT(states.data[i].kind == outage_ServiceState_running && states.data[i].running == services[i].home);
  }
  outage_drop_Planner(&planner);
}

// The first service's machine dies, so the whole chain stops. That service then crashes on its new one.
static void a_large_cluster_recovers_from_failures(void) {
  describe_chain(MOST_MACHINES, MOST_SERVICES);
  setup.policy.gather_ahead = 0;
  setup.policy.forget_time = 2000;
  outage_Planner planner = new_planner();
  EXPECT(!outage_Planner_report_machine_down(&planner, INT64_MIN, 0));
  EXPECT(!outage_Planner_report_service_down(&planner, INT64_MAX, 0));
  EXPECT(outage_Planner_report_machine_down(&planner, 0, 0) && !outage_Planner_report_machine_down(&planner, 0, 0));

  uint32_t now = 0;
  for (; now < 1200; now++) obey(&planner, now, false, 100000 - now);
  EXPECT(outage_Planner_is_machine_barred(&planner, 0) && !outage_Planner_is_machine_barred(&planner, 1));
  outage_ServiceStateSlice states = outage_Planner_services(&planner);
  for (size_t i = 0; i < MOST_SERVICES; i++) {
    EXPECT(states.data[i].kind == outage_ServiceState_running);
    EXPECT(states.data[i].running == (services[i].home == 0 ? 1 : services[i].home));
  }

  // The 580 services that were left were stopped first, and the next order started the first one.
  EXPECT(outage_Planner_report_service_down(&planner, 0, 581));
  obey(&planner, now++, false, 98800);
  EXPECT(outage_Planner_is_service_barred(&planner, 0, 1) && !outage_Planner_is_service_barred(&planner, 0, 0));

  for (; now < 3300; now++) obey(&planner, now, true, 100000);
  states = outage_Planner_services(&planner);
  for (size_t i = 0; i < MOST_SERVICES; i++) {
    EXPECT(states.data[i].kind == outage_ServiceState_running && states.data[i].running == services[i].home);
  }
  outage_drop_Planner(&planner);
}

// The second service is held, so the rest of the chain stops before it, and only the first is gathered.
static void a_large_cluster_is_held_and_released(void) {
  describe_chain(MOST_MACHINES, MOST_SERVICES);
  outage_Planner planner = new_planner();
  EXPECT(!outage_Planner_hold_service(&planner, INT64_MIN) && !outage_Planner_is_service_held(&planner, INT64_MIN));
  EXPECT(!outage_Planner_release_service(&planner, MOST_SERVICES));
  EXPECT(outage_Planner_hold_service(&planner, 1));
  EXPECT(outage_Planner_is_service_held(&planner, 1) && !outage_Planner_is_service_held(&planner, 2));

  uint32_t now = 0;
  for (; now < 700; now++) obey(&planner, now, false, 3500 - now);
  EXPECT(count_machines_on(&planner) == 1);
  for (; now < 800; now++) obey(&planner, now, true, 100000);
  outage_ServiceStateSlice states = outage_Planner_services(&planner);
  for (size_t i = 0; i < MOST_SERVICES; i++) {
    EXPECT(states.data[i].kind == (i == 0 ? outage_ServiceState_running : outage_ServiceState_stopped));
  }

  EXPECT(outage_Planner_release_service(&planner, 1) && !outage_Planner_is_service_held(&planner, 1));
  for (; now < 1400; now++) obey(&planner, now, true, 100000);
  states = outage_Planner_services(&planner);
  for (size_t i = 0; i < MOST_SERVICES; i++) {
    EXPECT(states.data[i].kind == outage_ServiceState_running && states.data[i].running == services[i].home);
  }
  outage_drop_Planner(&planner);
}

// Of twelve essential services on the hungriest machine, only the last fits nowhere else, so every way
// to pack the others is tried. The rest are shed.
static void the_longest_full_search_ends(void) {
  describe_chain(3, MOST_SERVICES);
  machines[0].memory = 10000;
  machines[0].watts = 100;
  machines[1].memory = machines[2].memory = 55;
  for (size_t i = 0; i < MOST_SERVICES; i++) {
    bool is_essential = i >= MOST_SERVICES - 12;
    services[i].importance = is_essential ? outage_Importance_essential : outage_Importance_optional;
    services[i].memory = i == MOST_SERVICES - 1 ? 100 : 1;
    services[i].needs.size = 0;
    services[i].home = running_on[i].value = 0;
  }
  outage_Planner planner = new_planner();
  for (uint32_t now = 0; now < 5; now++) obey(&planner, now, false, 1000 - now);
  EXPECT(count_machines_on(&planner) == 1);
  EXPECT(outage_Planner_services(&planner).data[MOST_SERVICES - 1].kind == outage_ServiceState_running);
  outage_drop_Planner(&planner);
}

int main(void) {
  refusals_say_what_is_wrong();
  the_plan_and_the_states_can_be_read();
  a_large_cluster_gathers_shuts_down_and_comes_back();
  a_large_cluster_recovers_from_failures();
  a_large_cluster_is_held_and_released();
  the_longest_full_search_ends();
}
