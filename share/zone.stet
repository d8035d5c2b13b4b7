// A zone is a group of fields that tend to suffer the same frost or disease.
import ./potato { Name }

pub type Threat = frost | blight | hail | drought | weevil
pub type Altitude = Int where 0 <= it <= 7_000, "Enter the height in meters, up to 7,000."

pub data ZoneDetails { name: Name, threat: Threat = :frost, altitude: Altitude }
pub data Zone { key id: Text, details: ZoneDetails }
