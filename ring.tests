type Capacity = Int where 0 <= it <= 3
type Step = push(Text) | pop

test "a ring agrees with a plain list" (capacity: Capacity, steps: List<Step>) {
  var ring = Ring<Text>.new(capacity), model = List<Text>()
  for step in steps {
    match step {
      :push(item) => if not ring.is_full() {
        ring.push(item)
        model.push(item)
      }
      :pop => if model.is_empty() {
        expect ring.pop() is none
      } else {
        expect ring.pop() == model.remove(0)
      }
    }

    expect ring.size == model.size and ring.is_full() == (model.size == capacity)
  }
}
