import ./plan { Plan }

pub const usual_plan: Plan = Plan { min_delay: 5ms, max_delay: 400ms, pairs: 40 }
