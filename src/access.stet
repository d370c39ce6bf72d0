// Says whose a token is, and whether that's a gateway or an engineer.
import net
import server/auth_throttle
import server/config
import ./rejection { Rejection }

// A role's number is how the file of tokens names it.
pub table Role | number: Int {
  gateway      | 1
  engineer     | 2
}

// Someone who has signed in, by their name in the file of tokens.
pub type Client { pub readonly name: Text, pub readonly role: Role }

pub type Access { tokens: config.Tokens, roles: Map<Text, Role> }

pub fn Access.new(take tokens: config.Tokens) -> Access {
  var roles = Map<Text, Role>()
  for name in tokens.names() {
    [role] = Role.all.filter(each => tokens.names_with(each.number).has(name))
      else fail config.exit_error(2, "{name} needs one role: 1 for a gateway, or 2 for an engineer")

    roles[name] = role
  }

  Access { tokens, roles }
}

pub fn Access.identify(self, socket: net.Conn, token: Str) -> Client {
  match auth_throttle.verify_token_text(socket, token, @tokens) {
    :valid(name) => Client {
      name,
      role: @roles.get(name) else panic("every token's owner has a role"),
    }
    :invalid => fail Rejection.auth
    :try_later => fail Rejection.busy
  }
}
