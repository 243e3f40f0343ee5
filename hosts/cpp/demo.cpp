// A tiny game, seen from the side. It builds five scenes, disturbs each, and prints what follows as
// a strip of pictures.
#include <algorithm>
#include <cmath>
#include <cstdio>
#include <functional>
#include <string>
#include <vector>

#include "roof.hpp"

namespace {

// A picture's rows run from the top down. Each letter is the material at that position.
using Picture = std::vector<std::string>;
const std::string letters = "#=|%@&";

const std::vector<roof::Material> materials = {
    // Stone, planks, posts, loose rock, bedrock, and rock that piles up.
    {.weight = 4, .strength = 400, .bending_strength = 120, .endurance = 120, .is_ground = false, .is_heaping = false},
    {.weight = 1, .strength = 200, .bending_strength = 24, .endurance = 150, .is_ground = false, .is_heaping = false},
    {.weight = 1, .strength = 300, .bending_strength = 24, .endurance = 150, .is_ground = false, .is_heaping = false},
    {.weight = 2, .strength = 600, .bending_strength = 40, .endurance = 100, .is_ground = false, .is_heaping = false},
    {.weight = 4, .strength = 400, .bending_strength = 400, .endurance = 100, .is_ground = true, .is_heaping = false},
    {.weight = 2, .strength = 600, .bending_strength = 40, .endurance = 100, .is_ground = false, .is_heaping = true},
};

const char *reason_name(roof_Reason reason) {
  switch (reason) {
    case roof_Reason_placed: return "placed";
    case roof_Reason_removed: return "removed";
    case roof_Reason_overloaded: return "overloaded";
    case roof_Reason_burdened: return "burdened";
    default: return "struck";
  }
}

class Scene {
 public:
  Scene(const char *title, const Picture &plan) : width_(plan[0].size()), height_(plan.size()) {
    std::printf("\n%s\n\n", title);
    for (int y = 0; y < height_; y++) {
      for (int x = 0; x < width_; x++) {
        size_t material = letters.find(plan[height_ - 1 - y][x]);
        if (material != std::string::npos) world.place({x, y, 0}, material);
      }
    }
    while (!world.tick(allowance).is_checked()) {}
    film_.push_back(draw(0));
  }

  // Runs the game's loop until all is quiet, and prints some of its frames. Before each tick, `act`
  // moves the game's own things, and returns whether they have further to go.
  void play(std::function<bool(int tick)> act = [](int) { return false; }) {
    std::vector<Picture> action;
    bool has_groaned = false, is_at_rest = false;
    int tick = 0;
    while (!is_at_rest) {
      bool is_acting = act(tick);
      roof::Report report = world.tick(allowance);
      tick++;
      for (const roof::Event &event : report) {
        if (event.kind == roof_Event_warned && !std::exchange(has_groaned, true)) film_.push_back(draw(tick));
        if (event.kind == roof_Event_shattered) rubble_.push_back(event.shattered.cell);
        if (event.kind == roof_Event_released) tell(event.released, tick);
      }
      if (world.census().falling > 0) action.push_back(draw(tick));
      is_at_rest = report.is_at_rest() && !is_acting;
    }

    for (size_t fifth : {1, 2, 4}) {
      if (!action.empty()) film_.push_back(action[action.size() * fifth / 5]);
    }
    film_.push_back(draw(tick));
    print();
  }

  roof::World world{materials};

 private:
  static constexpr uint32_t allowance = 5000;

  void tell(const roof_Collapse &collapse, int tick) {
    story_ += "tick " + std::to_string(tick) + ": a chunk of " + std::to_string(collapse.block_count) + " falls:";
    for (size_t i = collapse.chain.size; i-- > 0;) {
      const roof_Failure &failure = collapse.chain.data[i];
      story_ += std::string(" ") + reason_name(failure.reason) + " " + std::to_string(failure.cell.x) + "," +
                std::to_string(failure.cell.y) + (i > 0 ? " >" : "\n");
    }
  }

  Picture draw(int tick) const {
    Picture picture(height_, std::string(width_, ' '));
    auto pixel = [&](int x, int y) -> char & { return picture[height_ - 1 - y][x]; };
    for (roof::Cell cell : rubble_) {
      if (cell.y == 0 || world.is_standing({cell.x, cell.y - 1, 0})) pixel(cell.x, cell.y) = '.';
    }
    for (int y = 0; y < height_; y++) {
      for (int x = 0; x < width_; x++) {
        auto block = world.block({x, y, 0});
        if (block) pixel(x, y) = block->is_warning ? '!' : block->is_heap ? 'o' : letters[block->material];
        if (block && block->burden > 0) pixel(x, y + 1) = 'C';
      }
    }
    for (const roof::FallingChunk &chunk : world.falling()) {
      for (const roof_FallingBlock &block : chunk.blocks) pixel(block.origin.x, block.origin.y - int(chunk.drop)) = 'v';
    }
    picture.push_back(("~ tick " + std::to_string(tick) + " " + std::string(width_, '~')).substr(0, width_));
    return picture;
  }

  void print() const {
    for (size_t first = 0; first < film_.size(); first += 3) {
      for (int row = 0; row <= height_; row++) {
        std::string line;
        for (size_t i = first; i < std::min(first + 3, film_.size()); i++) line += "   " + film_[i][row];
        std::puts(line.c_str());
      }
      std::puts("");
    }
    roof::Census census = world.census();
    std::printf("%sOf %lld blocks, %lld stand and %lld are rubble.\n", story_.c_str(), (long long)census.placed,
                (long long)census.standing, (long long)census.rubble);
  }

  int width_, height_;
  std::vector<roof::Cell> rubble_;
  std::vector<Picture> film_;
  std::string story_;
};

}  // namespace

int main() {
  std::puts("A block that's groaning is drawn as !, a falling one as v, a heap as o, a cart as C, and rubble as a dot.");

  Scene mine("A miner takes the prop out of a gallery.", {
      "%%%%%%%%%%%%%%%%%%%%%%%",
      "%%%%%%%%%%%%%%%%%%%%%%%",
      "%%%%%%%%%%%%%%%%%%%%%%%",
      "%%%%%%%%%%%%%%%%%%%%%%%",
      "%%%        |        %%%",
      "%%%        |        %%%",
      "%%%        |        %%%",
      "%%%        |        %%%",
      "@@@@@@@@@@@@@@@@@@@@@@@",
  });
  mine.world.remove({11, 1, 0});
  mine.play();

  Scene house("A builder puts a stone tank in the attic.", {
      "                       ",
      "                       ",
      "                       ",
      "      #=========#      ",
      "      #         #      ",
      "      #         #      ",
      "      #=========#      ",
      "      #         #      ",
      "      #         #      ",
      "      #=========#      ",
      "      #         #      ",
      "      #         #      ",
  });
  for (int y = 9; y <= 10; y++) {
    for (int x = 10; x <= 12; x++) house.world.place({x, y, 0}, 0);
  }
  house.play();

  Scene tower("A sapper knocks one leg from under a tower.", {
      "       # # # # #       ",
      "       #########       ",
      "        #     #        ",
      "        #     #        ",
      "        #######        ",
      "        #     #        ",
      "        #     #        ",
      "        #######        ",
      "        |     |        ",
      "        |     |        ",
      "        |     |        ",
      "        |     |        ",
  });
  tower.world.remove({14, 0, 0});
  tower.play();

  Scene tunnel("A miner takes the prop out of a tunnel, in rock that piles up.", {
      "&&&&&&&&&&&&&&&&&&&&&&&",
      "&&&&&&&&&&&&&&&&&&&&&&&",
      "&&&&&&&&&&&&&&&&&&&&&&&",
      "&&&&&&&&&&&&&&&&&&&&&&&",
      "  |        |        |  ",
      "  |        |        |  ",
      "  |        |        |  ",
      "@@@@@@@@@@@@@@@@@@@@@@@",
  });
  tunnel.world.remove({11, 1, 0});
  tunnel.play();
  int blocked = 0;
  for (int x = 0; x < 23; x++) {
    auto head_height = tunnel.world.block({x, 3, 0});
    blocked += head_height && head_height->is_heap;
  }
  std::printf("Heaps block %d cells of the tunnel's length, up to its roof.\n", blocked);

  Scene bridge("A loaded cart rolls onto a plank bridge, and gets stuck in the middle.", {
      "                       ",
      "@@@@@@===========@@@@@@",
      "@@@@@@           @@@@@@",
      "@@@@@             @@@@@",
      "@@@@@             @@@@@",
      "@@@@               @@@@",
  });
  roof::Cell cart{3, 4, 0};
  bridge.play([&](int tick) {
    if (tick % 15 == 14 && cart.x < 11) {
      bridge.world.set_burden(cart, 0);
      cart.x++;
    }
    // This costs no steps while the cart stays put, and is refused once its plank has gone.
    bridge.world.set_burden(cart, 4);
    return cart.x < 11;
  });
}
