// A C++ wrapper for the generated roof.h, which documents each type and call. It frees what the
// library returns. A World may be moved, and only one thread may use it at a time.
#pragma once

#include <cstdint>
#include <memory>
#include <stdexcept>
#include <string>
#include <vector>

// Otherwise the types are hidden, and GCC warns about each class of the game that holds one.
#ifndef STET_HIDES_NOTHING
#define STET_HIDES_NOTHING
#endif
#include "roof.h"

namespace roof {

using Cell = roof_Cell;
using Census = roof_Census;
using Material = roof_Material;

// How an edit ended. Anything but `done` changed nothing.
enum class Edit {
  done = -1,
  unknown_material = roof_EditError_unknown_material,
  underground = roof_EditError_underground,
  occupied = roof_EditError_occupied,
  no_block = roof_EditError_no_block,
};

class World {
 public:
  // Throws std::invalid_argument if a number is out of range.
  explicit World(const std::vector<Material> &materials) {
    roof_WorldOrSetupError made = roof_World_new({materials.data(), materials.size()});
    if (made.kind == roof_WorldOrSetupError_failed) {
      throw std::invalid_argument("material " + std::to_string(made.failed.bad_material) + " is out of range");
    }
    world_.reset(new roof_World(made.ok));
  }

  Edit place(Cell cell, uint32_t material) { return outcome(roof_World_place(world_.get(), &cell, material)); }
  Edit remove(Cell cell) { return outcome(roof_World_remove(world_.get(), &cell)); }

  Census census() const { return roof_World_census(world_.get()); }

 private:
  static Edit outcome(roof_NothingOrEditError result) {
    return result.kind == roof_NothingOrEditError_ok ? Edit::done : static_cast<Edit>(result.failed);
  }

  struct Drop {
    void operator()(roof_World *world) const {
      roof_drop_World(world);
      delete world;
    }
  };
  std::unique_ptr<roof_World, Drop> world_;
};

}  // namespace roof
