.frame { position: relative; container-type: size }
.canvas { display: flex; justify-content: center; width: 100cqw; height: 100cqh }
