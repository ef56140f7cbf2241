import families { Families }
import ./model { Model }
import ./requests { Request, audit, document_count, perform_and_check }

test "one thread's answers agree with the model" (steps: List<Request>) {
  with Families = families.new(document_count) {
    var model = Model {}
    perform_and_check(edit model, steps + audit())
  }
}
