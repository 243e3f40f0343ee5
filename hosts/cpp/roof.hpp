// A C++ wrapper for the generated roof.h, which documents each type and call. It frees what the
// library returns. A World may be moved, and only one thread may use it at a time.
#pragma once

#include <cstdint>
#include <memory>
#include <optional>
#include <stdexcept>
#include <string>
#include <utility>
#include <vector>

// Otherwise the types are hidden, and GCC warns about each class of the game that holds one.
#ifndef STET_HIDES_NOTHING
#define STET_HIDES_NOTHING
#endif
#include "roof.h"

namespace roof {

using Block = roof_Block;
using Cell = roof_Cell;
using Census = roof_Census;
using Event = roof_Event;
using Material = roof_Material;
using Settings = roof_Settings;

// How an edit ended. Anything but `done` changed nothing.
enum class Edit {
  done = -1,
  unknown_material = roof_EditError_unknown_material,
  underground = roof_EditError_underground,
  occupied = roof_EditError_occupied,
  no_block = roof_EditError_no_block,
  bad_weight = roof_EditError_bad_weight,
};

// Draw each block `drop` cells below its origin.
struct FallingChunk {
  int64_t id;
  double drop;
  std::vector<roof_FallingBlock> blocks;
};

// What one tick did. Loop over it for the events, which last as long as it does.
class Report {
 public:
  explicit Report(roof_Report report) : report_(report) {}
  Report(Report &&other) noexcept : report_(other.report_), is_owner_(std::exchange(other.is_owner_, false)) {}
  Report &operator=(Report &&other) noexcept {
    std::swap(report_, other.report_);
    std::swap(is_owner_, other.is_owner_);
    return *this;
  }
  ~Report() {
    if (is_owner_) roof_drop_Report(&report_);
  }

  const Event *begin() const { return report_.events.data; }
  const Event *end() const { return report_.events.data + report_.events.size; }
  int64_t work() const { return report_.work; }
  bool is_checked() const { return report_.is_checked; }
  bool is_at_rest() const { return report_.is_at_rest; }

 private:
  roof_Report report_;
  bool is_owner_ = true;
};

class World {
 public:
  // Throws std::invalid_argument if a number is out of range.
  explicit World(const std::vector<Material> &materials, Settings settings = roof_default_settings()) {
    roof_WorldOrSetupError made = roof_World_new({materials.data(), materials.size()}, &settings);
    if (made.kind == roof_WorldOrSetupError_failed) {
      if (made.failed.kind == roof_SetupError_bad_settings) throw std::invalid_argument("a setting is out of range");
      throw std::invalid_argument("material " + std::to_string(made.failed.bad_material) + " is out of range");
    }
    world_.reset(new roof_World(made.ok));
  }

  Edit place(Cell cell, uint32_t material) { return outcome(roof_World_place(world_.get(), &cell, material)); }
  Edit remove(Cell cell) { return outcome(roof_World_remove(world_.get(), &cell)); }
  Edit clear_rubble(Cell cell) { return outcome(roof_World_clear_rubble(world_.get(), &cell)); }
  Edit set_burden(Cell cell, float weight) { return outcome(roof_World_set_burden(world_.get(), &cell, weight)); }

  Report tick(uint32_t allowance) { return Report(roof_World_tick(world_.get(), allowance)); }

  bool is_standing(Cell cell) const { return roof_World_is_standing(world_.get(), &cell); }
  std::optional<Block> block(Cell cell) const {
    roof_BlockOrNone found = roof_World_block(world_.get(), &cell);
    return found.is_some ? std::optional(found.value) : std::nullopt;
  }
  std::vector<FallingChunk> falling() const {
    roof_FallingChunkList list = roof_World_falling(world_.get());
    std::unique_ptr<roof_FallingChunkList, void (*)(roof_FallingChunkList *)> owner(&list, roof_drop_FallingChunkList);
    std::vector<FallingChunk> chunks;
    for (const roof_FallingChunk *chunk = list.data; chunk != list.data + list.size; chunk++) {
      chunks.push_back({chunk->id, chunk->drop, {chunk->blocks.data, chunk->blocks.data + chunk->blocks.size}});
    }
    return chunks;
  }
  Census census() const { return roof_World_census(world_.get()); }

 private:
  static Edit outcome(roof_NothingOrEditError result) {
    return result.kind == roof_NothingOrEditError_ok ? Edit::done : static_cast<Edit>(result.failed);
  }

  struct Drop {
    void operator()(roof_World *world) const {
      roof_drop_World(world);
      delete world;
    }
  };
  std::unique_ptr<roof_World, Drop> world_;
};

}  // namespace roof
