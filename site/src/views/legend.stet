import ../rules/hats { Rule }
import ./top_hat { TopHat }

table explanation(rule: Rule) -> Str {
  :double    => "sends out the troupe that came in, and its twin."
  :companion => "adds one rabbit to the troupe."
  :swallow   => "swallows one rabbit, and lets the rest go."
  :pair      => "lets rabbits out only in pairs. An odd one waits inside for a partner."
}

pub view Legend(rules: [Rule]) {
  <ul class="legend">
    for rule in rules {
      <li>
        <svg viewBox="-42 -42 84 84" aria-hidden="true"><TopHat rule={rule} tilt={-12.0}/></svg>
        <span>"A " <b>{rule.title}</b> " {explanation(rule)}"</span>
      </li>
    }
    <li>
      <span class="pips" aria-hidden="true">"●●○"</span>
      <span>
        "Each troupe uses up one "
        <b>"dot"</b>
        ". With none left, a hat folds flat until the next throw."
      </span>
    </li>
  </ul>
}
