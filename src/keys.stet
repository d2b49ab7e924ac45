// What each key does.
import extra/tui { Event, Key }
import ./app { Command }

const pan_columns = 10
const pan_rows = 5

table heading(key: Key) -> (i8, i8)? {
  :left or :char('h') or :char('H')  => (-1, 0)
  :right or :char('l') or :char('L') => (1, 0)
  :up or :char('k') or :char('K')    => (0, -1)
  :down or :char('j') or :char('J')  => (0, 1)
  else                               => none
}

pub fn command_for(event: Event) -> Command? {
  // No other key spends a probe, and the zoom keys do nothing else.
  claim (result is some(:probe)) == (event is :key(:char('p'), :plain | :shift))
  claim if event is :key(:char('+' | '='), :plain | :shift) { result is some(:zoom_in) }
  claim if event is :key(:char('-' | '_'), :plain | :shift) { result is some(:zoom_out) }

  // No key that's used in typing a number is dropped. Some terminals send Backspace as Ctrl-H.
  claim (result is some(:backspace))
    == (event is :key(:backspace, :plain | :shift) | :key(:char('h'), :ctrl))
  claim if event is :key(:char('.'), :plain | :shift) { result is some(:type_point) }
  claim if event is :key(:char(','), :plain | :shift) { result is some(:type_comma) }
  claim if event is :key(:char(typed), :plain | :shift) and typed is '0'..='9' {
    result is some(:type_digit(digit)) and Int(digit) == Int(typed) - '0'
  }

  :key(key, mods) = event else return none
  if key is :char('h') and mods is :ctrl { return :backspace }
  if mods is not (:plain | :shift) { return none }

  if heading(key) is some((east, south)) {
    is_shifted = mods is :shift or key is :char('A'..='Z')
    return if is_shifted { :pan(east * pan_columns, south * pan_rows) } else { :step(east, south) }
  }

  match key {
    :char('+' | '=') => :zoom_in
    :char('-' | '_') => :zoom_out
    :tab => if mods is :shift { :previous_stop } else { :next_stop }
    :char('g') => :next_crossing
    :char('s') => :guess(:strike_or_restore)
    :char('y') => :guess(:choose)
    :char('e') => :guess(:erase_all)
    :char('m') => :use_tool(:line)
    :char('c') => :use_tool(:circle)
    :char(letter) if letter is '0'..='9' => :type_digit(u8(Int(letter) - '0'))
    :backspace => :backspace
    :char('.') => :type_point
    :char(',') => :type_comma
    :enter => :lay_draft
    :escape => :drop_draft
    :char('r') => :repeat_last
    :char('u') => :take_up_last
    :char('x') => :take_up_all
    :char('z') => :take_back
    :char('p') => :probe
    :char('o') => :switch_era
    :char('n') => :move_on
    :char('?') => :open(:help)
    :char('q') => :open(:quit)
    else => none
  }
}
