// A field of the worksheet, and the notice that stands in for an answer while fields are wrong.
import ./bench
import ./field { Field }

// The short `label` relies on the heading above it, so screen readers get the field's full name.
pub view Entry(field: Field, label: Str, placeholder: Str? = none, children: view() = view() {}) {
  live problem = bench.entries.problem(field)

  <div class="entry">
    <label for="field-{field.name}">{label}</label>
    <div class="input">
      <input
        id="field-{field.name}"
        aria-label={field.label}
        inputmode={if field.scale.is_whole { "numeric" } else { "decimal" }}
        autocomplete="off"
        placeholder={placeholder}
        aria-invalid={@problem is not none}
        aria-describedby="problem-{field.name}"
        value={bench.entries.text(field)}
        on.input={bench.enter(field, value)}
      />
      if not field.scale.unit.is_empty() { <span class="unit">{field.scale.unit}</span> }
      children()
    </div>
    <small class="problem" id="problem-{field.name}">{@problem else ""}</small>
  </div>
}

pub view Waiting(answer: Str, needs: [Field]) {
  <div class="waiting">
    <p>"To see {answer}, check:"</p>
    <ul>
      for field in needs if bench.entries.problem(field) is not none {
        <li>
          <button
            class="link"
            aria-label="{field.label}, needed for {answer}"
            on.click={Window.focus("field-{field.name}")}
          >
            {field.label}
          </button>
        </li>
      }
    </ul>
  </div>
}
