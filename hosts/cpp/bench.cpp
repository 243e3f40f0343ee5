// Times large worlds. The argument is their size, and 100 makes about a million blocks.
#include <algorithm>
#include <chrono>
#include <cmath>
#include <cstdio>
#include <cstdlib>

#include "roof.hpp"

namespace {

using Clock = std::chrono::steady_clock;

enum : uint32_t { rock, concrete, heaping_rock };

const std::vector<roof::Material> materials = {
    {.weight = 1, .strength = 1e6, .bending_strength = 300, .endurance = 30, .is_ground = false, .is_heaping = false},
    {.weight = 1, .strength = 1e5, .bending_strength = 100, .endurance = 30, .is_ground = false, .is_heaping = false},
    {.weight = 1, .strength = 1e6, .bending_strength = 300, .endurance = 30, .is_ground = false, .is_heaping = true},
};

constexpr uint32_t allowance = 5000;

double ms_since(Clock::time_point start) {
  return std::chrono::duration<double, std::milli>(Clock::now() - start).count();
}

// Ticks until the world is at rest, and exits if a block has gone missing.
void settle(roof::World &world, const char *title) {
  std::vector<double> times;
  double total = 0;
  int64_t steps = 0;
  for (bool is_at_rest = false; !is_at_rest;) {
    Clock::time_point start = Clock::now();
    roof::Report report = world.tick(allowance);
    times.push_back(ms_since(start));
    total += times.back();
    steps += report.work();
    is_at_rest = report.is_at_rest();
  }

  std::sort(times.begin(), times.end());
  roof::Census census = world.census();
  std::printf("%-26s %9lld %9lld %10lld %6zu %8.1f %7.2f %7.2f\n", title, (long long)census.standing,
              (long long)census.rubble, (long long)steps, times.size(), total, times[times.size() * 99 / 100],
              times.back());
  if (census.standing + census.rubble != census.placed) std::exit(1);
}

template <class Action>
void for_box(roof::Cell low, roof::Cell high, Action action) {
  for (int y = low.y; y <= high.y; y++)
    for (int z = low.z; z <= high.z; z++)
      for (int x = low.x; x <= high.x; x++) action(roof::Cell{x, y, z});
}

void mine(int size, uint32_t material) {
  roof::World world(materials);
  auto dig = [&](roof::Cell cell) { world.remove(cell); };
  for_box({0, 0, 0}, {size - 1, size - 1, size - 1}, [&](roof::Cell cell) { world.place(cell, material); });
  settle(world, material == rock ? "load a cube of rock" : "load one that heaps");
  dig({size / 2, 1, size / 2});
  settle(world, "dig one block");
  for_box({0, 1, 1}, {size - 1, 2, 2}, dig);
  settle(world, "dig a tunnel");
  for_box({size / 3, size / 2, size / 3}, {2 * size / 3, size / 2 + 5, 2 * size / 3}, dig);
  settle(world, "dig a cavern");
  for_box({0, 0, 0}, {size - 1, 0, size - 1}, dig);
  settle(world, "undermine it all");
}

void crowd(int size) {
  roof::World world(materials);
  roof::Cell low{0, 0, 0}, high{size - 1, size - 1, size - 1};
  auto burden_all = [&](float weight, const char *title) {
    for_box(low, high, [&](roof::Cell cell) { world.set_burden(cell, weight); });
    settle(world, title);
    if (std::abs(world.block(low)->load / (size * (1.0 + weight)) - 1) > 1e-9) std::exit(1);
  };
  for_box(low, high, [&](roof::Cell cell) { world.place(cell, rock); });
  burden_all(2, "load one with burdens");
  burden_all(3, "change every burden");
  burden_all(3, "set the same again");
  burden_all(0, "take them all off");
}

void tower(int size) {
  roof::World world(materials);
  int last = size / 8 * 8, height = size / 5 * 5;
  for_box({0, 0, 0}, {last, height, last}, [&](roof::Cell cell) {
    bool is_floor = cell.y % 5 == 4, is_pillar = cell.x % 8 == 0 && cell.z % 8 == 0;
    if (is_floor || is_pillar) world.place(cell, concrete);
  });
  settle(world, "load floors on pillars");
  for_box({0, height - 2, 0}, {last, height - 2, last}, [&](roof::Cell cell) { world.remove(cell); });
  settle(world, "drop the top floor");
}

}  // namespace

int main(int argc, char **argv) {
  int size = argc > 1 ? std::atoi(argv[1]) : 100;
  if (size < 10) return std::fputs("The size has to be at least 10.\n", stderr), 2;

  std::printf("Each tick may take %u steps. Times are in milliseconds.\n", allowance);
  std::printf("%-26s %9s %9s %10s %6s %8s %7s %7s\n", "", "standing", "rubble", "steps", "ticks", "total", "p99", "worst");
  mine(size, rock);
  tower(size);
  mine(size, heaping_rock);
  crowd(size);
}
