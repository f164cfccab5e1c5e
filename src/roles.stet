// The roles that staff work in. Each person is a custodian, or belongs to one team.

const max_name_size = 32

// The name of a team, such as "finance", or else "custodian".
pub type RoleName = Text where is_role_name(it), "must be 1 to 32 of a-z, 0-9 and -"

pub const custodian: RoleName = "custodian"

fn is_role_name(name: Str) -> Bool {
  1 <= name.size <= max_name_size and name.bytes.all(byte => byte is 'a'..='z' | '0'..='9' | '-')
}

expect is_role_name("pay-2") and not is_role_name("") and not is_role_name("hr,finance")
