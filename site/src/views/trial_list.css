/* trial_table.css chooses a layout by this panel's width. */
.trials { container: trials / inline-size; outline: none; }
