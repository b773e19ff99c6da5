.portrait { display: block; width: 100% }
.limb { fill: none; stroke-linecap: round; stroke-linejoin: round }

.sky, .far-hill, .near-hill, .hamlet, .lane, .sun, .moon, .by-day, .by-night, .head { transition: 0.9s }

.sky { fill: #c4e1ea }
.far-hill { fill: #b2cb95 }
.near-hill { fill: #8fb069 }
.hamlet { fill: #8ba583 }
.lane { fill: #e6d6a9 }
.moon { translate: 0 120px }
.by-night { opacity: 0 }

.night .sky { fill: #33477a }
.night .far-hill { fill: #38546a }
.night .near-hill { fill: #2a454e }
.night .hamlet { fill: #1f2f4c }
.night .lane { fill: #566278 }
.night .moon { translate: 0 0 }
.night .sun { translate: 0 120px }
.night .by-night { opacity: 1 }
.night .by-day { opacity: 0 }

.head { transform-origin: 0 88px }
.tilted { rotate: -8deg }
