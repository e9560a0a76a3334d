import ./memory { Banks }
import ./plain { World }

type Element = Int where 0 <= it < set_elements

fn request_for(kind: Kind, choice: u8, element: Element, fresh: Int) -> Request {
  choices: List<Request> = match kind {
    :queue => [:enqueue(fresh), :dequeue]
    :set => [:add(element), :remove(element), :contains(element)]
    :register => [:read, :write(element), :cas(element, fresh)]
  }

  choices[Int(choice) % choices.size]
}

test "every example is right on one thread" (
  example: Example,
  steps: List<(u8, Element)>,
  room: Element,
) {
  capacity: Capacity? = if example.is_ring() { 1 + room } else { none }
  with Banks = memory.new(1, words_needed(example, steps.size)) {
    memory.with_naps(() => {
      var cpu = Cpu.new(1, 0, 0.02), world = World {}
      for at, (choice, element) in steps {
        request = request_for(example.kind, choice, element, at + 1)
        expect perform(example, capacity, edit cpu, request) == world.run(0, request, capacity)
      }
    })
  }
}
