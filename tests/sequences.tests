import families { Families }
import ./model { Model }
import ./requests { Request, Step, audit, document_count, perform_and_check, requests_for }

test "one thread's answers agree with the model" (steps: List<Request>) {
  with Families = families.new(document_count) {
    var model = Model {}
    perform_and_check(edit model, steps + audit())
  }
}

test "so do those of one that often takes its decisions back" (steps: List<Step>) {
  with Families = families.new(document_count) {
    var model = Model {}
    perform_and_check(edit model, requests_for(steps) + audit())
  }
}
