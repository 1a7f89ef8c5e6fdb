// How many people can be thanked in one go.
pub const most_helpers = 20
