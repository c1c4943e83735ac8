// Who may use the console. Anyone with a token may read and plan, and operators do the rest.
import net
import server/auth_throttle
import server/config
import ./refusal { Refusal }

pub type Staff { tokens: config.Tokens, operators: List<Text> }

pub fn Staff.new(take tokens: config.Tokens, operators: [Text]) -> Staff {
  for name in operators {
    if not tokens.has(name) {
      fail config.exit_error(2, "an --operator isn't a name in TOKENS")
    }
  }

  Staff { tokens, operators }
}

// Everyone who can sign in.
pub fn Staff.people(self) -> List<Text> { @tokens.names() }

pub data User { name: Text, is_operator: Bool }

pub fn Staff.sign_in(self, socket: net.Conn, token: Str) -> User? {
  :valid(name) = auth_throttle.verify_token_text(socket, token, @tokens) else return none
  User { name, is_operator: @operators.has(name) }
}

// Whatever only an operator may do takes one of these, which only `as_operator` makes.
pub check Operator { pub name: Text }

pub fn User.as_operator(self) -> Operator {
  if not @is_operator { fail Refusal(:denied, "only an operator may do that") }
  Operator { name: @name }
}
