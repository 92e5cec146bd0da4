id,kind,subsystem,title
HAZ-1,hazard,Pacing,No pacing when the heart needs it
HAZ-2,hazard,Pacing,Runaway pacing rate
HAZ-3,hazard,Sensing,Noise is taken for a heartbeat
HAZ-4,hazard,Sensing,A pulse lands on the T wave
HAZ-5,hazard,Power,Battery runs out without warning
HAZ-6,hazard,Power,Reset leaves unsafe settings
HAZ-7,hazard,Telemetry,A stranger changes the settings
HAZ-8,hazard,Telemetry,Radio use drains the battery
HAZ-9,hazard,Leads,A broken lead goes unnoticed
HAZ-10,hazard,Leads,Lead tip heats during an MRI scan
REQ-1,requirement,Pacing,Pace at no less than the lower rate
REQ-2,requirement,Pacing,Keep pulse amplitude within 10%
REQ-3,requirement,Pacing,Cap the rate at 180 ppm in hardware
REQ-4,requirement,Sensing,Pace at a fixed rate during noise
REQ-5,requirement,Sensing,Reject mains interference
REQ-6,requirement,Sensing,Never pace in the refractory period
REQ-7,requirement,Power,Warn 90 days before end of service
REQ-8,requirement,Power,Measure the battery every day
REQ-9,requirement,Power,Fall back to VVI 65 after a reset
REQ-10,requirement,Telemetry,Authenticate every command
REQ-11,requirement,Telemetry,Reject replayed commands
REQ-12,requirement,Telemetry,Limit the radio's time awake
REQ-13,requirement,Leads,Measure lead impedance every day
REQ-14,requirement,Leads,Go unipolar if a lead breaks
TST-1,test,Pacing,Rate sweep on the heart simulator
TST-2,test,Pacing,Amplitude into 200 to 2000 ohms
TST-3,test,Pacing,Clock fault injection
TST-4,test,Sensing,Continuous noise at 50 and 60 Hz
TST-5,test,Sensing,Premature beat library
TST-6,test,Power,Accelerated discharge
TST-7,test,Power,Battery gauge calibration
TST-8,test,Power,Brown-out and restart
TST-9,test,Telemetry,Forged command suite
TST-10,test,Telemetry,Recorded session replay
TST-11,test,Leads,Open and shorted lead
TST-12,test,Telemetry,Wake-up flood for 72 hours
