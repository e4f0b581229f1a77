// Who may see what.
part of state

pub const customer_role = 0
pub const operator_role = 1

fn is_operator(role: Int) -> Bool { role >= operator_role }
