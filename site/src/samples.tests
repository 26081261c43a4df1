// Offices that earlier versions of the page saved.

// After six clicks on each of 31 days.
const busy_file: [u8] = embed "samples/busy_office.json"
pub const busy_office: Text = busy_file.utf8_lossy()

// From the version that had him at work on Christmas Day, with nine cubicles of a visitor's.
const christmas_file: [u8] = embed "samples/christmas_office.json"
pub const christmas_office: Text = christmas_file.utf8_lossy()

// From the first version, once six stations had been added on the first day.
const first_day_file: [u8] = embed "samples/first_day_office.json"
pub const first_day_office: Text = first_day_file.utf8_lossy()

// From before a visitor's stations joined the story, after one call and a click on (36, 11).
const snagged_file: [u8] = embed "samples/snagged_office.json"
pub const snagged_office: Text = snagged_file.utf8_lossy()
