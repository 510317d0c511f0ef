# Open Clinic Referral

A UDP directory that tells hotline counselors which clinics can help a caller, and when.
