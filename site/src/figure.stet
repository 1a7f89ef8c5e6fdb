// One of the numbers in a `<dl class="stats">`.
import locale

pub view Figure(label: Str, amount: Int) {
  <div><dt>{label}</dt><dd>{locale.number(amount)}</dd></div>
}
