// Tests the library as a C++ game sees it.
#include <cmath>
#include <cstdio>
#include <cstdlib>

#include "roof.hpp"

#define EXPECT(condition) \
  ((condition) ? (void)0 : (std::printf("line %d: expected %s\n", __LINE__, #condition), std::exit(1)))

namespace {

enum : uint32_t { stone, wood, earth };

const std::vector<roof::Material> materials = {
    {.weight = 4, .strength = 4000, .bending_strength = 2000, .endurance = 20, .is_ground = false, .is_heaping = false},
    {.weight = 1, .strength = 100, .bending_strength = 10, .endurance = 10, .is_ground = false, .is_heaping = false},
    {.weight = 2, .strength = 5, .bending_strength = 40, .endurance = 10, .is_ground = false, .is_heaping = true},
};

void edits_are_counted_or_refused() {
  roof::World world(materials);
  EXPECT(world.place({0, 0, 0}, stone) == roof::Edit::done);
  EXPECT(world.place({0, 0, 0}, wood) == roof::Edit::occupied);
  EXPECT(world.place({0, -1, 0}, wood) == roof::Edit::underground);
  EXPECT(world.place({1, 0, 0}, 99) == roof::Edit::unknown_material);
  EXPECT(world.remove({1, 0, 0}) == roof::Edit::no_block);

  roof::World moved = std::move(world);
  EXPECT(moved.remove({0, 0, 0}) == roof::Edit::done);
  roof::Census census = moved.census();
  EXPECT(census.placed == 1 && census.standing == 0 && census.falling == 0 && census.rubble == 1);
}

void a_bad_material_is_refused() {
  try {
    roof::World world({materials[stone], roof::Material{}});
    EXPECT(false);
  } catch (const std::invalid_argument &error) {
    EXPECT(error.what() == std::string("material 1 is out of range"));
  }
}

void a_cut_column_falls_within_its_allowance() {
  roof::World world(materials);
  for (int y = 0; y < 5; y++) world.place({0, y, 0}, stone);
  world.remove({0, 1, 0});

  int shattered = 0;
  for (bool is_at_rest = false; !is_at_rest;) {
    roof::Report report = world.tick(3);
    EXPECT(report.work() <= 3);
    for (const roof::Event &event : report) shattered += event.kind == roof_Event_shattered;
    size_t falling = 0;
    for (const roof::FallingChunk &chunk : world.falling()) falling += chunk.blocks.size();
    EXPECT(int64_t(falling) == world.census().falling);
    is_at_rest = report.is_at_rest();
  }
  EXPECT(shattered == 3 && world.census().rubble == 4);
  EXPECT(world.is_standing({0, 0, 0}) && !world.is_standing({0, 2, 0}));

  EXPECT(world.block({0, 0, 0})->load == 16 && !world.block({0, 2, 0}));
  EXPECT(world.clear_rubble({0, 0, 0}) == roof::Edit::done);
  EXPECT(world.tick(100).is_checked() && world.block({0, 0, 0})->load == 4);
}

void a_collapse_comes_with_its_chain() {
  roof::World world(materials);
  world.place({0, 0, 0}, stone);
  for (int x = 0; x < 8; x++) world.place({x, 1, 0}, wood);
  world.place({7, 0, 0}, stone);
  EXPECT(world.tick(1000).is_checked());
  world.remove({7, 0, 0});

  std::vector<roof_Failure> chain;
  for (roof::Report report = world.tick(1000); chain.empty(); report = world.tick(1000)) {
    EXPECT(!report.is_at_rest());
    for (const roof::Event &event : report) {
      if (event.kind != roof_Event_released) continue;
      chain.assign(event.released.chain.data, event.released.chain.data + event.released.chain.size);
    }
  }
  EXPECT(chain.size() == 2);
  EXPECT(chain[0].reason == roof_Reason_overloaded && chain[0].cell.x == 1);
  EXPECT(chain[1].reason == roof_Reason_removed && chain[1].cell.x == 7);
}

void earth_crumbles_and_lands_in_heaps() {
  roof::World world(materials);
  for (int y = 0; y < 3; y++) world.place({0, y, 0}, earth);
  world.place({5, 4, 0}, earth);

  std::vector<roof_Debris> heaped;
  std::vector<roof::Cell> crumbled;
  for (bool is_at_rest = false; !is_at_rest;) {
    roof::Report report = world.tick(3);
    for (const roof::Event &event : report) {
      if (event.kind == roof_Event_heaped) heaped.push_back(event.heaped);
      if (event.kind == roof_Event_crumbled) crumbled.push_back(event.crumbled);
    }
    is_at_rest = report.is_at_rest();
  }
  EXPECT(heaped.size() == 1 && heaped[0].chunk == 0 && heaped[0].origin.y == 4 && heaped[0].cell.y == 0);
  EXPECT(crumbled.size() == 1 && crumbled[0].x == 0 && crumbled[0].y == 0);
  EXPECT(world.block({5, 0, 0})->is_heap && world.block({0, 0, 0})->is_heap && !world.block({0, 1, 0})->is_heap);
  EXPECT(world.census().standing == 4 && world.place({5, 0, 0}, wood) == roof::Edit::occupied);
}

void a_burden_is_borne_or_refused() {
  roof::World world(materials);
  world.place({0, 0, 0}, wood);
  EXPECT(world.set_burden({0, 0, 0}, 2.5) == roof::Edit::done);
  for (float weight : {-1.0f, INFINITY, NAN}) {
    EXPECT(world.set_burden({0, 0, 0}, weight) == roof::Edit::bad_weight);
    EXPECT(world.set_burden({1, 0, 0}, weight) == roof::Edit::no_block);
  }
  EXPECT(world.tick(100).is_checked());
  roof::Block block = *world.block({0, 0, 0});
  EXPECT(block.burden == 2.5 && block.load == 3.5 && block.rubble_weight == 0);

  EXPECT(world.set_burden({0, 0, 0}, block.burden) == roof::Edit::done);
  EXPECT(world.tick(100).work() == 0);
}

}  // namespace

int main() {
  edits_are_counted_or_refused();
  a_bad_material_is_refused();
  a_cut_column_falls_within_its_allowance();
  a_collapse_comes_with_its_chain();
  earth_crumbles_and_lands_in_heaps();
  a_burden_is_borne_or_refused();
  std::puts("The C++ tests passed.");
}
