// Vets three small programs, as a proof assistant or a rule engine might.

import sizechange { Call, check, no_larger, smaller }

fn report(title: Str, arities: Map<Text, Size>, calls: [Call<Text, Text>]) {
  match check(arities, calls) {
    :terminates => Console.print("{title}: terminates")
    :may_loop(cycle) => {
      Console.print("{title}: nothing has to shrink when these calls repeat")
      for call in cycle {
        Console.print("  {call.caller} -> {call.callee} at {call.site}")
      }
    }
  }
}

// ack(0, n) = n + 1
// ack(m, 0) = ack(m - 1, 1)
// ack(m, n) = ack(m - 1, ack(m, n - 1))
fn ackermann() {
  report("Ackermann", Map.of_pairs([("ack", 2)]), [
    Call { site: "line 2", caller: "ack", callee: "ack", changes: [smaller(0, than: 0)] },
    Call { site: "line 3, outer", caller: "ack", callee: "ack", changes: [smaller(0, than: 0)] },
    Call {
      site: "line 3, inner",
      caller: "ack",
      callee: "ack",
      changes: [no_larger(0, than: 0), smaller(1, than: 1)],
    },
  ])
}

// interleave([], ys) = ys
// interleave(x :: xs, ys) = x :: interleave(ys, xs)
//
// Neither argument shrinks in one call, since they swap places, but both do in two.
fn interleave() {
  report("Interleave", Map.of_pairs([("interleave", 2)]), [
    Call {
      site: "line 2",
      caller: "interleave",
      callee: "interleave",
      changes: [no_larger(0, than: 1), smaller(1, than: 0)],
    },
  ])
}

// Both rules take (orders, stock). Shipping uses up stock, but restocking can raise it again.
fn warehouse() {
  same_orders = no_larger(0, than: 0)
  less_stock = smaller(1, than: 1)
  report("Warehouse", Map.of_pairs([("ship", 2), ("restock", 2)]), [
    Call { site: "next order", caller: "ship", callee: "ship", changes: [smaller(0, than: 0)] },
    Call {
      site: "low stock",
      caller: "ship",
      callee: "restock",
      changes: [same_orders, less_stock],
    },
    Call { site: "delivery", caller: "restock", callee: "ship", changes: [same_orders] },
  ])
}

fn main() {
  ackermann()
  interleave()
  warehouse()
}
