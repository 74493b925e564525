// A group, as it's stored.
import ./policy { Policy }

pub data Group { policy: Policy }
