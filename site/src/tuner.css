#tuner { touch-action: manipulation }
