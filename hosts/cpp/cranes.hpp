// The library for C++. It owns the library's memory, and turns failures into exceptions. The
// structs, with their units and ranges, are in the generated cranes.h.
#pragma once

#include <cstdint>
#include <memory>
#include <new>
#include <optional>
#include <stdexcept>
#include <string>
#include <type_traits>
#include <vector>

// Otherwise the C types are hidden, and gcc warns about each class that has one as a member.
#ifndef STET_HIDES_NOTHING
#define STET_HIDES_NOTHING
#endif
#include "cranes.h"

namespace cranes {

// A plan has a number that's out of its range, or makes no sense as a whole.
struct BadPlan : std::invalid_argument {
  using std::invalid_argument::invalid_argument;
};

// Lends a vector as one of a plan's lists. Leave the vector alone until the Day has been made.
template <class Item> class Borrow {
public:
  explicit Borrow(const std::vector<Item> &items) : items_(items) {}
  explicit Borrow(const std::vector<Item> &&) = delete;

  // The library never writes to a list whose capacity is 0.
  template <class List> operator List() const {
    return List{const_cast<Item *>(items_.data()), items_.size(), 0};
  }

private:
  const std::vector<Item> &items_;
};

// A cranes_Position that owns its lists.
struct Position {
  cranes_Pose pose;
  int64_t hook_x, hook_y;
  std::optional<cranes_Work> work;
  std::vector<cranes_Sector> inside, holds;
};

// A cranes_BayReport that owns its lists. Each number is a truck.
struct BayReport {
  std::vector<std::optional<int64_t>> berths;
  std::optional<int64_t> lane;
  std::vector<int64_t> queue;
};

// A rehearsal, with its own copy of the plan. Only one thread may use a Day at a time. One that
// has been moved from throws std::logic_error, until another is assigned to it.
class Day {
public:
  explicit Day(const cranes_Plan &plan) {
    cranes_DayOrBadPlan result;
    check(cranes_try_Day_new(heap(), &plan, &result));
    if (result.kind == cranes_DayOrBadPlan_failed) {
      cranes_Text message;
      check(cranes_try_BadPlan_message(heap(), &result.failed, &message));
      throw BadPlan(std::string(message.data, message.size));
    }
    day_ = result.ok;
  }

  // Throws std::invalid_argument if the time has already passed.
  void advance_to(int64_t time) {
    cranes_NothingOrAlreadyPast result;
    check(cranes_try_Day_advance_to(heap(), &day_, time, &result));
    if (result.kind == cranes_NothingOrAlreadyPast_failed) {
      throw std::invalid_argument("the day is already at " + std::to_string(result.failed.now));
    }
  }

  void finish() { check(cranes_try_Day_finish(heap(), &day_)); }

  int64_t now() const { return read(cranes_try_Day_now); }
  bool is_finished() const { return read(cranes_try_Day_is_finished); }
  bool is_paused() const { return read(cranes_try_Day_is_paused); }

  std::vector<Position> positions() const {
    cranes_PositionList list = read(cranes_try_Day_positions);
    std::vector<Position> positions;
    for (const cranes_Position &each : copied(list)) {
      auto work = as_optional(each.work);
      positions.push_back(
          {each.pose, each.hook_x, each.hook_y, work, copied(each.inside), copied(each.holds)});
    }
    check(cranes_try_drop_PositionList(heap(), &list));
    return positions;
  }

  std::vector<cranes_LiftReport> lifts() const {
    return taken(read(cranes_try_Day_lifts), cranes_try_drop_LiftReportList);
  }

  std::vector<cranes_TruckReport> trucks() const {
    return taken(read(cranes_try_Day_trucks), cranes_try_drop_TruckReportList);
  }

  BayReport bay() const {
    cranes_BayReport report = read(cranes_try_Day_bay);
    BayReport bay{{}, as_optional(report.lane), copied(report.queue)};
    for (const auto &holder : copied(report.berths)) bay.berths.push_back(as_optional(holder));
    check(cranes_try_drop_BayReport(heap(), &report));
    return bay;
  }

  std::vector<cranes_Wait> waits() const {
    return taken(read(cranes_try_Day_waits), cranes_try_drop_WaitList);
  }

  std::vector<cranes_Delay> delays() const {
    return taken(read(cranes_try_Day_delays), cranes_try_drop_DelayList);
  }

private:
  template <class List> using VectorOf = std::vector<std::remove_pointer_t<decltype(List::data)>>;

  // Everything that the day owns is in its heap, so this frees the day too.
  struct FreeHeap {
    void operator()(cranes_Heap *heap) const {
      cranes_free_heap(heap);
      delete heap;
    }
  };

  // A move takes the heap, and leaves day_ pointing into it. The library would take a null heap
  // to mean malloc's, and carry on.
  cranes_Heap *heap() const {
    if (!heap_) throw std::logic_error("this day has been moved from");
    return heap_.get();
  }

  static void check(cranes_TryStatus status) {
    if (status == cranes_OUT_OF_MEMORY) throw std::bad_alloc();
    if (status == cranes_HEAP_LOST) throw std::runtime_error("an earlier error ended this day");
    if (status != cranes_RETURNED) throw std::runtime_error(cranes_stopped());
  }

  template <class Result>
  Result read(cranes_TryStatus (*call)(cranes_Heap *, const cranes_Day *, Result *)) const {
    Result result;
    check(call(heap(), &day_, &result));
    return result;
  }

  template <class OrNone>
  static std::optional<decltype(OrNone::value)> as_optional(const OrNone &given) {
    return given.is_some ? std::optional(given.value) : std::nullopt;
  }

  template <class List> static VectorOf<List> copied(const List &list) {
    return VectorOf<List>(list.data, list.data + list.size);
  }

  template <class List>
  VectorOf<List> taken(List list, cranes_TryStatus (*drop)(cranes_Heap *, List *)) const {
    VectorOf<List> items = copied(list);
    check(drop(heap(), &list));
    return items;
  }

  std::unique_ptr<cranes_Heap, FreeHeap> heap_{new cranes_Heap{}};
  cranes_Day day_;
};

}  // namespace cranes
