// The roles that people have, and what each role may do.

// A clerk works at one depot. Agents and supervisors work in the claims office.
pub type Role = clerk(Text) | agent | supervisor

pub fn Role.depot(self) -> Text? {
  if self is :clerk(depot) { depot } else { none }
}

pub type Duty = scan | answer | investigate | supervise | read_cases

pub table may(role: Role, duty: Duty) -> Bool {
  :clerk(_)             | :scan or :answer => true
  :agent or :supervisor | :investigate     => true
  :supervisor           | :supervise       => true
  _                     | :read_cases      => true
  _                     | _                => false
}
