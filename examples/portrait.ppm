P6
120 90
255
ZPKZPKZPKZPKZPKZPKZPKZPKZPKZPKZPKZPKZPKZPKZPKZPKZPKZPKZPKZPKZPKZPKZPKZPKZPKZPKZPKZPKZPKZPKZPKZPKZPKZPKZPKZPKZPKZPKZPKZPKZPKZPKZPKZPKZPKZPKZPKZPKZPKZPKZPKZPKZPKZPKZPKZPKZPKZPKZPKZPKZPKZPKZPKZPKZPKZPKZPKZPKZPKZPKZPKZPKZPKZPKZPKZPKZPKZPKZPKZPKZPKZPKZPKZPKZPKZPKZPKZPKZPKZPKZPKZPKZPKZPKZPKZPKZPKZPKZPKZPKZPKZPKZPKZPKZPKZPKZPKZPKZPKZPKZPKZPKZPKZPKZPKZPKZPKZPKZPKZPKZPKZPKZPKZPKZPKZPKZPKZPKZPKZPKZPKZPKZPKZPKZPKZPKZPKZPKZPKZPKZPKZPKZPKZPKZPKZPKZPKZPKZPKZPKZPKZPKZPKZPKZPKZPKZPKZPKZPKZPKZPKZPKZPKZPKZPKZPKZPKZPKZPKZPKZPKZPKZPKZPKZPKZPKZPKZPKZPKZPKZPKZPKZPKZPKZPKZPKZPKZPKZPKZPKZPKZPKZPKZPKZPKZPKZPKZPKZPKZPKZPKZPKZPKZPKZPKZPKZPKZPKZPKZPKZPKZPKZPKZPKZPKZPKZPKZPKZPKZPKZPKZPKZPKZPKZPKZPKZPKZPKZPKZPKZPKZPKZPKZPKZPKZPKZPKZPKZPKZPKZPKZPKZPKZPKZPKZPKZPKZPKZPKZPKZPKZPKZPKZPKZPKZPKZPKZPKZPKZPKZPKZPKZPKZPKZPKZPKZPKZPKZPKZPKZPKZPKZPKZPKZPKZPKZPKZPKZPKZPKZPKZPKZPKZPKZPKZPKZPKZPKZPKZPKZPKZPKZPKZPKZPKZPKZPKZPKZPKZPKZPKZPKZPKZPKZPKZPKZPKZPKZPKZPKZPKZPKZPKZPKZPKZPKZPKZPKZPKZPKZPKZPKZPKZPKZPKZPKZPKZPKZPKZPKZPKZPKZPKZPKZPKZPKZPKZPKZPKZPKZPKZPKZPKZPKZPKZPKZPKZPKZPKZPKZPKZPKZPKZPKZPKZPKZPKZPKZPKZPKZPKZPKZPKZPKZPKZPKZPKZPKZPKZPKZPKZPKZPKZPKZPKZPKZPKZPKZPKZPKZPKZPKZPKZPKZPKZPKZPKZPKZPKZPKZPKZPKZPKZPKZPKZPKZPKZPKZPKZPKZPKZPKZPKZPKZPKZPKZPKZPKZPKZPKZPKZPKZPKZPKZPKZPKZPKZPKZPKZPKZPKZPKZPKZPKZPKZPKZPKZPKZPKZPKZPKZPKZPKZPKZPKZPKZPKZPKZPKZPKZPKZPKZPKZPKZPKZPKZPKZPKZPKZPKZPKZPKZPKZPKZPKZPKZPKZPKZPKZPKZPKZPKZPKZPKZPKZPKZPKZPKZPKZPKZPKZPKZPKZPKZPKZPKZPKZPKZPKZPKZPKZPKZPKZPKZPKZPKZPKZPKZPKZPKZPKZPKZPKZPKZPKZPKZPKZPKZPKZPKZPKZPKZPKZPKZPKZPKZPKZPKZPKZPKZPKZPKZPKZPKZPKZPKZPKZPKZPKZPKZPKZPKZPKZPKZPKZPKZPKZPKZPKZPKZPKZPKZPKZPKZPKZPKZPKZPKZPKZPKZPKZPKZPKZPKZPKZPKZPKZPKZPKZPKZPKZPKZPKZPKZPKZPKZPKZPKZPKZPKZPKZPKZPKZPKZPKZPKZPKZPKZPKZPKZPKZPKZPKZPKZPKZPKZPKZPKZPKZPKZPKZPKZPKZPKZPKZPKZPKZPKZPKZPKZPKZPKZPKZPKZPKZPKZPKZPKZPKZPKZPKZPKZPKZPKZPKZPKZPKZPKZPKZPKZPKZPKZPKZPKZPKZPKZPKZPKZPKZPKZPKZPKZPKZPKZPKZPKZPKZPKZPKZPKZPKZPKZPKZPKZPKZPKZPKZPKZPKZPKZPKZPKZPKZPKZPKZPKZPKZPKZPKZPKZPKZPKZPKZPKZPKZPKZPKZPKZPKZPKZPKZPKZPKZPKZPKZPKZPKZPKZPKZPKZPKZPKZPKZPKZPKZPKZPKZPKZPKZPKZPKZPKZPKZPKZPKZPKZPKZPKZPKZPKZPKZPKZPKZPKZPKZPKZPKZPKZPKZPKZPKZPKZPKZPKZPKZPKZPKZPKZPKZPKZPKZPKZPKZPKZPKZPKZPKZPKZPKZPKZPKZPKZPKZPKZPKZPKZPKZPKZPKZPKZPKZPKZPKZPKZPKZPKZPKZPKZPKZPKZPKZPKZPKZPKZPKZPKZPKZPKZPKZPKZPKZPKZPKZPKZPKZPKZPKZPKZPKZPKZPKZPKZPKZPKZPKZPKZPKZPKZPKZPKZPKZPKZPKZPKZPKZPKZPKZPKZPKZPKZPKZPKZPKZPKZPKZPKZPKZPKZPKZPKZPKZPKZPKZPKZPKZPKZPKZPKZPKZPKZPKZPKZPKZPKZPKZPKZPKZPKZPKZPKZPKZPKZPKZPKZPKZPKZPKZPKZPKZPKZPKZPKZPKZPKZPKZPKZPKZPKZPKZPKZPKZPKZPKZPKZPKZPKZPKZPKZPKZPKZPKZPKZPKZPKZPKZPKZPKZPKZPKZPKZPKZPKZPKZPKZPKZPKZPKZPKZPKZPKZPKZPKZPKZPKZPKZPKZPKZPKZPKZPKZPKZPKZPKZPKZPKZPKZPKZPKZPKZPKZPKZPKZPKZPKZPKZPKZPKZPKZPKZPKZPKZPKZPKZPKZPKZPKZPKZPKZPKZPKZPKZPKZPKZPKZPKZPKZPKZPKZPKZPKZPKZPKZPKZPKZPKZPKZPKZPKZPKZPKZPKZPKZPKZPKZPKZPKZPKZPKZPKZPKZPKZPKZPKZPKZPKZPKZPKZPKZPKZPKZPKZPKZPKZPKZPKZPKZPKZPKZPKZPKZPKZPKZPKZPKZPKZPKZPKZPKZPKZPKZPKZPKZPKZPKZPKZPKZPKZPK“ ›“ ›“ ›“ ›”¡›”¡›”¡›•¡›•¡›•¡›•¡›•¡›•¢›–¢›–¢›–¢›—¢›—¢›—¢›—¢›—£›—£›˜£›˜£›˜¤›™¤›™¤›™¤›™¤›™¤›™¤›š¤›š¥›š¥›š¥›š¥›š¥››¥››¥››¥›œ¦›œ¦›œ¦›œ¦›œ¦›œ¦›¦›¦›§›ž§›ž§›ž§›ž¨›ž¨›ž¨›Ÿ¨›Ÿ¨›Ÿ¨›Ÿ¨›Ÿ¨›Ÿ©› ©› ©› ©›¡©›¡©›¡©›¡©›¡ª›¡ª›¢ª›¢ª›¢ª›£ª›£ª›£ª›£«›£«›£«›¤«›¤¬›¤¬›¥¬›¥¬›¥¬›¥¬›¥¬›¥¬›¦­›¦­›¦­›¦­›¦­›¦­›§­›§­›§®›¨®›¨®›¨®›¨®›¨®›¨®›©®›ZPKZPKZPKZPKZPKZPKZPKZPKZPKZPKZPKZPKZPKZPKZPKZPK“ ›“ ›“ ›“ ›”¡›”¡›”¡›•¡›•¡›•¡›•¡›•¡›•¢›–¢›–¢›–¢›—¢›—¢›—¢›—¢›—£›—£›˜£›˜£›˜¤›™¤›™¤›™¤›™¤›™¤›™¤›š¤›š¥›š¥›š¥›š¥›š¥››¥››¥››¥›œ¦›œ¦›œ¦›œ¦›œ¦›œ¦›¦›¦›§›ž§›ž§›ž§›ž¨›ž¨›ž¨›Ÿ¨›Ÿ¨›Ÿ¨›Ÿ¨›Ÿ¨›Ÿ©› ©› ©› ©›¡©›¡©›¡©›¡©›¡ª›¡ª›¢ª›¢ª›¢ª›£ª›£ª›£ª›£«›£«›£«›¤«›¤¬›¤¬›¥¬›¥¬›¥¬›¥¬›¥¬›¥¬›¦­›¦­›¦­›¦­›¦­›¦­›§­›§­›§®›¨®›¨®›¨®›¨®›¨®›¨®›©®›ZPKZPKZPKZPKZPKZPKZPKZPKZPKZPKZPKZPKZPKZPKZPKZPK“ ›“ ›“ ›“ ›”¡›”¡›”¡›•¡›•¡›•¡›•¡›•¡›†”ƒ‡”ƒ‡”ƒ‡”ƒ—¢›—¢›—¢›—¢›—£›—£›˜£›˜£›˜¤›™¤›™¤›™¤›™¤›™¤›™¤›š¤›š¥›š¥›š¥›š¥›š¥››¥››¥››¥›œ¦›œ¦›œ¦›œ¦›œ¦›œ¦›¦›¦›§›ž§›ž§›ž§›ž¨›ž¨›ž¨›Ÿ¨›Ÿ¨›Ÿ¨›Ÿ¨›Ÿ¨›Ÿ©› ©› ©› ©›¡©›¡©›¡©›¡©›¡ª›¡ª›¢ª›¢ª›¢ª›£ª›£ª›£ª›£«›£«›£«›¤«›¤¬›¤¬›¥¬›¥¬›¥¬›¥¬›¥¬›¥¬›¦­›¦­›¦­›¦­›¦­›¦­›§­›§­›§®›¨®›¨®›¨®›¨®›¨®›¨®›©®›ZPKZPKZPKZPKZPKZPKZPKZPKZPKZPKZPKZPKZPKZPKZPKZPK“ ›“ ›“ ›“ ›”¡›”¡›”¡›•¡›•¡›•¡›†“ƒ†“ƒ†”ƒ‡”ƒ‡”ƒ‡”ƒ‡•ƒ‡•ƒ—¢›—¢›—£›—£›˜£›˜£›˜¤›™¤›™¤›™¤›™¤›™¤›™¤›š¤›š¥›š¥›š¥›š¥›š¥››¥››¥››¥›œ¦›œ¦›œ¦›œ¦›œ¦›œ¦›¦›¦›§›ž§›ž§›ž§›ž¨›ž¨›ž¨›Ÿ¨›Ÿ¨›Ÿ¨›Ÿ¨›Ÿ¨›Ÿ©› ©› ©› ©›¡©›¡©›¡©›¡©›¡ª›¡ª›¢ª›¢ª›¢ª›£ª›£ª›£ª›£«›£«›£«›¤«›¤¬›¤¬›¥¬›¥¬›¥¬›¥¬›¥¬›¥¬›¦­›¦­›¦­›¦­›¦­›¦­›§­›§­›§®›¨®›¨®›¨®›¨®›¨®›¨®›©®›ZPKZPKZPKZPKZPKZPKZPKZPKZPKZPKZPKZPKZPKZPKZPKZPK“ ›“ ›“ ›“ ›”¡›”¡›”¡›•¡›•¡›…“ƒ†“ƒ†“ƒ†”ƒ‡”ƒ‡”ƒ‡”ƒ‡•ƒ‡•ƒ‡•ƒ—¢›—£›—£›˜£›˜£›˜¤›™¤›™¤›™¤›™¤›™¤›™¤›š¤›š¥›š¥›š¥›š¥›š¥››¥››¥››¥›œ¦›œ¦›œ¦›œ¦›œ¦›œ¦›¦›¦›§›ž§›ž§›ž§›ž¨›ž¨›ž¨›Ÿ¨›Ÿ¨›Ÿ¨›Ÿ¨›Ÿ¨›Ÿ©› ©› ©› ©›¡©›¡©›¡©›¡©›¡ª›¡ª›¢ª›¢ª›¢ª›£ª›£ª›£ª›£«›£«›£«›¤«›¤¬›¤¬›¥¬›¥¬›¥¬›¥¬›¥¬›¥¬›¦­›¦­›¦­›¦­›¦­›¦­›§­›§­›§®›¨®›¨®›¨®›¨®›¨®›¨®›©®›ZPKZPKZPKZPKZPKZPKZPKZPKZPKZPKZPKZPKZPKZPKZPKZPK“ ›“ ›“ ›“ ›”¡›”¡›”¡›•¡›…“ƒ…“ƒ†“ƒ†“ƒ†”ƒ‡”ƒ‡”ƒ‡”ƒ‡•ƒ‡•ƒ‡•ƒˆ•ƒ—£›—£›˜£›˜£›˜¤›™¤›™¤›™¤›™¤›™¤›™¤›š¤›š¥›š¥›š¥›š¥›š¥››¥››¥››¥›œ¦›œ¦›œ¦›œ¦›œ¦›œ¦›¦›¦›§›ž§›ž§›ž§›ž¨›ž¨›ž¨›Ÿ¨›Ÿ¨›Ÿ¨›Ÿ¨›Ÿ¨›Ÿ©› ©› ©› ©›¡©›¡©›¡©›¡©›¡ª›¡ª›¢ª›¢ª›¢ª›£ª›£ª›£ª›£«›£«›£«›¤«›¤¬›¤¬›¥¬›¥¬›¥¬›¥¬›¥¬›¥¬›¦­›¦­›¦­›¦­›¦­›¦­›§­›§­›§®›¨®›¨®›¨®›¨®›¨®›¨®›©®›ZPKZPKZPKZPKZPKZPKZPKZPKZPKZPKZPKZPKZPKZPKZPKZPK“ ›“ ›“ ›“ ›”¡›”¡›”¡›•¡›…“ƒ…“ƒ†“ƒ†“ƒ†”ƒ‡”ƒ‡”ƒ‡”ƒ‡•ƒ‡•ƒ‡•ƒˆ•ƒ—£›—£›˜£›˜£›˜¤›™¤›™¤›™¤›™¤›™¤›™¤›š¤›š¥›š¥›š¥›š¥›š¥››¥››¥››¥›œ¦›œ¦›œ¦›œ¦›œ¦›œ¦›¦›¦›§›ž§›ž§›ž§›ž¨›ž¨›ž¨›Ÿ¨›Ÿ¨›Ÿ¨›Ÿ¨›Ÿ¨›Ÿ©› ©› ©› ©›¡©›¡©›¡©›¡©›¡ª›¡ª›¢ª›¢ª›¢ª›£ª›£ª›£ª›£«›£«›£«›¤«›¤¬›¤¬›¥¬›¥¬›¥¬›¥¬›¥¬›¥¬›¦­›¦­›¦­›¦­›¦­›¦­›§­›§­›§®›jycjycjycjycjycjycjycZPKZPKZPKZPKZPKZPKZPKZPKZPKZPKZPKZPKZPKZPKZPKZPK“ ›“ ›“ ›“ ›”¡›”¡›”¡›…“ƒ…“ƒ…“ƒ†“ƒ†“ƒ†”ƒ‡”ƒ‡”ƒ‡”ƒ‡•ƒ‡•ƒ‡•ƒˆ•ƒˆ•ƒ—£›˜£›˜£›˜¤›™¤›™¤›™¤›™¤›™¤›™¤›š¤›š¥›š¥›š¥›š¥›š¥››¥››¥››¥›œ¦›œ¦›œ¦›œ¦›œ¦›œ¦›¦›¦›§›ž§›ž§›ž§›ž¨›ž¨›ž¨›Ÿ¨›Ÿ¨›Ÿ¨›Ÿ¨›Ÿ¨›Ÿ©› ©› ©› ©›¡©›¡©›¡©›¡©›¡ª›¡ª›¢ª›¢ª›¢ª›£ª›£ª›£ª›£«›£«›£«›¤«›¤¬›¤¬›¥¬›¥¬›¥¬›¥¬›¥¬›¥¬›¦­›¦­›¦­›¦­›jycjycjycjycjycjycjycjycjycjycjycjycZPKZPKZPKZPKZPKZPKZPKZPKZPKZPKZPKZPKZPKZPKZPKZPK“ ›“ ›“ ›“ ›”¡›”¡›”¡›…“ƒ…“ƒ…“ƒ†“ƒ†“ƒ†”ƒ‡”ƒ‡”ƒ‡”ƒ‡•ƒ‡•ƒ‡•ƒˆ•ƒˆ•ƒ—£›˜£›˜£›˜¤›™¤›™¤›™¤›™¤›™¤›™¤›š¤›š¥›š¥›š¥›š¥›š¥››¥››¥››¥›œ¦›œ¦›œ¦›œ¦›œ¦›œ¦›¦›¦›§›ž§›ž§›ž§›ž¨›ž¨›ž¨›Ÿ¨›Ÿ¨›Ÿ¨›Ÿ¨›Ÿ¨›Ÿ©› ©› ©› ©›¡©›¡©›¡©›¡©›¡ª›¡ª›¢ª›¢ª›¢ª›£ª›£ª›£ª›£«›£«›£«›¤«›¤¬›¤¬›¥¬›¥¬›¥¬›¥¬›¥¬›¥¬›¦­›jycjycjycjycjycjycjycjycjycjycjycjycjycjycjycZPKZPKZPKZPKZPKZPKZPKZPKZPKZPKZPKZPKZPKZPKZPKZPK“ ›“ ›“ ›“ ›”¡›”¡›…“ƒ…“ƒ…“ƒ…“ƒ†“ƒ†“ƒ†”ƒ‡”ƒ‡”ƒ‡”ƒ‡•ƒ‡•ƒ‡•ƒˆ•ƒˆ•ƒˆ•ƒ˜£›˜£›˜¤›™¤›™¤›™¤›™¤›™¤›™¤›š¤›š¥›š¥›š¥›š¥›š¥››¥››¥››¥›œ¦›œ¦›œ¦›œ¦›œ¦›œ¦›¦›¦›§›ž§›ž§›ž§›ž¨›ž¨›ž¨›Ÿ¨›Ÿ¨›Ÿ¨›Ÿ¨›Ÿ¨›Ÿ©› ©› ©› ©›¡©›¡©›¡©›¡©›¡ª›¡ª›¢ª›¢ª›¢ª›£ª›£ª›£ª›£«›£«›£«›¤«›¤¬›¤¬›¥¬›¥¬›¥¬›¥¬›¥¬›jycjycjycjycjycjycjycjycjycjycjycjycjycjycjycjycjycZPKZPKZPKZPKZPKZPKZPKZPKZPKZPKZPKZPKZPKZPKZPKZPK“ ›“ ›“ ›“ ›”¡›”¡›…“ƒ…“ƒ…“ƒ…“ƒ†“ƒ†“ƒ†”ƒ‡”ƒ‡”ƒ‡”ƒ‡•ƒ‡•ƒ‡•ƒˆ•ƒˆ•ƒˆ•ƒ˜£›˜£›˜¤›™¤›™¤›™¤›™¤›™¤›™¤›š¤›š¥›š¥›š¥›š¥›š¥››¥››¥››¥›œ¦›œ¦›œ¦›œ¦›œ¦›œ¦›¦›¦›§›ž§›ž§›ž§›ž¨›ž¨›ž¨›Ÿ¨›Ÿ¨›Ÿ¨›Ÿ¨›Ÿ¨›Ÿ©› ©› ©› ©›¡©›¡©›¡©›¡©›¡ª›¡ª›¢ª›¢ª›¢ª›£ª›£ª›£ª›£«›£«›£«›¤«›¤¬›¤¬›¥¬›¥¬›¥¬›jycjycjycjycjycjycjycjycjycjycjycjycjycjycjycjycjycjycjycZPKZPKZPKZPKZPKZPKZPKZPKZPKZPKZPKZPKZPKZPKZPKZPK“ ›“ ›“ ›“ ›”¡›”¡›…“ƒ…“ƒ…“ƒ…“ƒ†“ƒ†“ƒ†”ƒ‡”ƒ‡”ƒ‡”ƒ‡•ƒ‡•ƒ‡•ƒˆ•ƒˆ•ƒˆ•ƒ˜£›˜£›˜¤›™¤›™¤›™¤›™¤›™¤›™¤›š¤›š¥›š¥›š¥›š¥›š¥››¥››¥››¥›œ¦›œ¦›œ¦›œ¦›œ¦›œ¦›¦›¦›§›ž§›ž§›ž§›ž¨›ž¨›ž¨›Ÿ¨›Ÿ¨›Ÿ¨›Ÿ¨›Ÿ¨›Ÿ©› ©› ©› ©›¡©›¡©›¡©›¡©›¡ª›¡ª›¢ª›¢ª›¢ª›£ª›£ª›£ª›£«›£«›£«›¤«›¤¬›¤¬›¥¬›jycjycjycjycjycjycjycjycjycjycjycjycjycjycjycjycjycjycjycjycjycZPKZPKZPKZPKZPKZPKZPKZPKZPKZPKZPKZPKZPKZPKZPKZPK“ ›“ ›“ ›“ ›”¡›”¡›…“ƒ…“ƒ…“ƒ…“ƒ†“ƒ†“ƒ†”ƒ‡”ƒ‡”ƒ‡”ƒ‡•ƒ‡•ƒ‡•ƒˆ•ƒˆ•ƒˆ•ƒ˜£›˜£›˜¤›™¤›™¤›™¤›™¤›™¤›™¤›š¤›š¥›š¥›š¥›š¥›š¥››¥››¥››¥›œ¦›œ¦›œ¦›œ¦›œ¦›œ¦›¦›¦›§›ž§›ž§›ž§›ž¨›ž¨›ž¨›Ÿ¨›Ÿ¨›Ÿ¨›Ÿ¨›Ÿ¨›Ÿ©› ©› ©› ©›¡©›¡©›¡©›¡©›¡ª›¡ª›¢ª›¢ª›¢ª›£ª›£ª›£ª›£«›£«›£«›¤«›¤¬›¤¬›jycjycjycjycjycjycjycjycjycjycjycjycjycjycjycjycjycjycjycjycjycjycZPKZPKZPKZPKZPKZPKZPKZPKZPKZPKZPKZPKZPKZPKZPKZPK“ ›“ ›“ ›“ ›”¡›”¡›…“ƒ…“ƒ…“ƒ…“ƒ†“ƒ†“ƒ†”ƒ‡”ƒ‡”ƒ‡”ƒ‡•ƒ‡•ƒ‡•ƒˆ•ƒˆ•ƒˆ•ƒ˜£›˜£›˜¤›™¤›™¤›™¤›™¤›™¤›™¤›š¤›š¥›š¥›š¥›š¥›š¥››¥››¥››¥›œ¦›œ¦›œ¦›œ¦›œ¦›œ¦›¦›¦›§›ž§›ž§›ž§›ž¨›ž¨›ž¨›Ÿ¨›Ÿ¨›Ÿ¨›Ÿ¨›Ÿ¨›Ÿ©› ©› ©› ©›¡©›¡©›¡©›¡©›¡ª›¡ª›¢ª›¢ª›¢ª›£ª›£ª›£ª›£«›£«›£«›¤«›jycjycjycjycjycjycjycjycjycjycjycjycjycjycjycjycjycjycjycjycjycjycjycjycZPKZPKZPKZPKZPKZPKZPKZPKZPKZPKZPKZPKZPKZPKZPKZPK“ ›“ ›“ ›“ ›”¡›”¡›…“ƒ…“ƒ…“ƒ…“ƒ†“ƒ†“ƒ†”ƒ‡”ƒ‡”ƒ‡”ƒ‡•ƒ‡•ƒ‡•ƒˆ•ƒˆ•ƒˆ•ƒ˜£›˜£›˜¤›™¤›™¤›™¤›™¤›™¤›™¤›š¤›š¥›š¥›š¥›š¥›š¥››¥››¥››¥›œ¦›œ¦›œ¦›œ¦›œ¦›œ¦›¦›¦›§›ž§›ž§›ž§›ž¨›ž¨›ž¨›Ÿ¨›Ÿ¨›Ÿ¨›Ÿ¨›Ÿ¨›Ÿ©› ©› ©› ©›¡©›¡©›¡©›¡©›¡ª›¡ª›¢ª›¢ª›¢ª›£ª›£ª›£ª›£«›£«›£«›jycjycjycjycjycjycjycjycjycjycjycjycjycjycjycjycjycjycjycjycjycjycjycjycjycZPKZPKZPKZPKZPKZPKZPKZPKZPKZPKZPKZPKZPKZPKZPKZPK“ ›“ ›“ ›“ ›”¡›”¡›…“ƒ…“ƒ…“ƒ…“ƒ†“ƒ†“ƒ†”ƒ‡”ƒ‡”ƒ‡”ƒ‡•ƒ‡•ƒ‡•ƒˆ•ƒˆ•ƒˆ•ƒ˜£›˜£›˜¤›™¤›™¤›™¤›™¤›™¤›™¤›š¤›š¥›š¥›š¥›š¥›š¥››¥››¥››¥›œ¦›œ¦›œ¦›œ¦›œ¦›œ¦›¦›¦›§›ž§›ž§›ž§›ž¨›ž¨›ž¨›Ÿ¨›Ÿ¨›Ÿ¨›Ÿ¨›Ÿ¨›Ÿ©› ©› ©› ©›¡©›¡©›¡©›¡©›¡ª›¡ª›¢ª›¢ª›¢ª›£ª›£ª›£ª›£«›£«›jycjycjycjycjycjycjycjycjycjycjycjycjycjycjycjycjycjycjycjycjycjycjycjycjycjycZPKZPKZPKZPKZPKZPKZPKZPKZPKZPKZPKZPKZPKZPKZPKZPK“ ›“ ›“ ›“ ›”¡›”¡›…“ƒ…“ƒ…“ƒ…“ƒ†“ƒ†“ƒ†”ƒ‡”ƒ‡”ƒ‡”ƒ‡•ƒ‡•ƒ‡•ƒˆ•ƒˆ•ƒˆ•ƒ˜£›˜£›˜¤›™¤›™¤›™¤›™¤›™¤›™¤›š¤›š¥›š¥›š¥›š¥›š¥››¥››¥››¥›œ¦›œ¦›œ¦›œ¦›œ¦›œ¦›¦›¦›§›ž§›ž§›ž§›ž¨›ž¨›ž¨›Ÿ¨›Ÿ¨›Ÿ¨›Ÿ¨›Ÿ¨›Ÿ©› ©› ©› ©›¡©›¡©›¡©›¡©›¡ª›¡ª›¢ª›¢ª›¢ª›£ª›£ª›£ª›£«›jycjycjycjycjycjycjycjycjycjycjycjycjycjycjycjycjycjycjycjycjycjycjycjycjycjycjycZPKZPKZPKZPKZPKZPKZPKZPKZPKZPKZPKZPKZPKZPKZPKZPK“ ›“ ›“ ›“ ›”¡›”¡›”¡›…“ƒ…“ƒ…“ƒ†“ƒ†“ƒ†”ƒ‡”ƒ‡”ƒ‡”ƒ‡•ƒ‡•ƒ‡•ƒˆ•ƒˆ•ƒ—£›˜£›˜£›˜¤›™¤›™¤›™¤›™¤›™¤›™¤›š¤›š¥›w`Qw`Qw`Qw`Qw`Qw`Qw`Qw`Qw`Qw`Qœ¦›œ¦›œ¦›¦›¦›§›ž§›ž§›ž§›ž¨›ž¨›ž¨›Ÿ¨›Ÿ¨›Ÿ¨›Ÿ¨›Ÿ¨›Ÿ©› ©› ©› ©›¡©›¡©›¡©›¡©›¡ª›¡ª›¢ª›¢ª›¢ª›£ª›£ª›£ª›jycjycjycjycjycjycjycjycjycjycjycjycjycjycjycjycjycjycjycjycjycjycjycjycjycjycjycjycZPKZPKZPKZPKZPKZPKZPKZPKZPKZPKZPKZPKZPKZPKZPKZPK“ ›“ ›“ ›“ ›”¡›”¡›”¡›…“ƒ…“ƒ…“ƒ†“ƒ†“ƒ†”ƒ‡”ƒ‡”ƒ‡”ƒ‡•ƒ‡•ƒ‡•ƒˆ•ƒˆ•ƒ—£›˜£›˜£›˜¤›™¤›™¤›™¤›™¤›™¤›w`Qw`Qw`Qw`Qw`Qw`Qw`Qw`Qw`Qw`Qw`Qw`Qw`Qw`Qw`Qw`Q¦›¦›§›ž§›ž§›ž§›ž¨›ž¨›ž¨›Ÿ¨›Ÿ¨›Ÿ¨›Ÿ¨›Ÿ¨›Ÿ©› ©› ©› ©›¡©›¡©›¡©›¡©›¡ª›¡ª›¢ª›¢ª›¢ª›£ª›£ª›jycjycjycjycjycjycjycjycjycjycjycjycjycjycjycjycjycjycjycjycjycjycjycjycjycjycjycjycjycZPKZPKZPKZPKZPKZPKZPKZPKZPKZPKZPKZPKZPKZPKZPKZPK“ ›“ ›“ ›“ ›”¡›”¡›”¡›•¡›…“ƒ…“ƒ†“ƒ†“ƒ†”ƒ‡”ƒ‡”ƒ‡”ƒ‡•ƒ‡•ƒ‡•ƒˆ•ƒ—£›—£›˜£›˜£›˜¤›™¤›™¤›w`Qw`Qw`Qw`Qw`Qw`Qw`Qw`Qw`Qw`Qw`Qw`Qw`Qw`Qw`Qw`Qw`Qw`Qw`Qw`Qw`Qw`Qž§›ž§›ž§›ž¨›ž¨›ž¨›Ÿ¨›Ÿ¨›Ÿ¨›Ÿ¨›Ÿ¨›Ÿ©› ©› ©› ©›¡©›¡©›¡©›¡©›¡ª›¡ª›¢ª›¢ª›¢ª›£ª›jycjycjycjycjycjycjycjycjycjycjycjycjycjycjycjycjycjycjycjycjycjycjycjycjycjycjycjycjycjycZPKZPKZPKZPKZPKZPKZPKZPKZPKZPKZPKZPKZPKZPKZPKZPK“ ›“ ›“ ›“ ›”¡›”¡›”¡›•¡›…“ƒ…“ƒ†“ƒ†“ƒ†”ƒ‡”ƒ‡”ƒ‡”ƒ‡•ƒ‡•ƒ‡•ƒˆ•ƒ—£›—£›˜£›˜£›˜¤›™¤›w`Qw`Qw`Qw`Qw`Qw`Qw`Qw`Qw`Qw`Qw`Qw`Qw`Qw`Qw`Qw`Qw`Qw`Qw`Qw`Qw`Qw`Qw`Qw`Qž§›ž§›ž¨›ž¨›ž¨›Ÿ¨›Ÿ¨›Ÿ¨›Ÿ¨›Ÿ¨›Ÿ©› ©› ©› ©›¡©›¡©›¡©›¡©›¡ª›¡ª›¢ª›¢ª›¢ª›jycjycjycjycjycjycjycjycjycjycjycjycjycjycjycjycjycjycjycjycjycjycjycjycjycjycjycjycjycjycjycZPKZPKZPKZPKZPKZPKZPKZPKZPKZPKZPKZPKZPKZPKZPKZPK“ ›“ ›“ ›“ ›”¡›”¡›”¡›•¡›•¡›…“ƒ†“ƒ†“ƒ†”ƒ‡”ƒ‡”ƒ‡”ƒ‡•ƒ‡•ƒ‡•ƒ—¢›—£›—£›˜£›˜£›w`Qw`Qw`Qw`Qw`Qw`Qw`Qw`Qw`Qw`Qw`Qw`Qw`Qw`Qw`Qw`Qw`Qw`Qw`Qw`Qw`Qw`Qw`Qw`Qw`Qw`Qw`Qw`Qž¨›ž¨›ž¨›Ÿ¨›Ÿ¨›Ÿ¨›Ÿ¨›Ÿ¨›Ÿ©› ©› ©› ©›¡©›¡©›¡©›¡©›¡ª›¡ª›¢ª›¢ª›¢ª›jycjycjycjycjycjycjycjycjycjycjycjycjycjycjycjycjycjycjycjycjycjycjycjycjycjycjycjycjycjycjycZPKZPKZPKZPKZPKZPKZPKZPKZPKZPKZPKZPKZPKZPKZPKZPK“ ›“ ›“ ›“ ›”¡›”¡›”¡›•¡›•¡›•¡›†“ƒ†“ƒ†”ƒ‡”ƒ‡”ƒ‡”ƒ‡•ƒ‡•ƒ—¢›—¢›—£›—£›˜£›w`Qw`Qw`Qw`Qw`Qw`Qw`Qw`Qw`Qw`Qw`Qw`Qw`Qw`Qw`Qw`Qw`QÔ®‰Ô®‰Ô®‰Ô®‰Ô®‰Ô®‰Ô®‰Ô®‰Ô®‰w`Qw`Qw`Qw`Qž¨›ž¨›Ÿ¨›Ÿ¨›Ÿ¨›Ÿ¨›Ÿ¨›Ÿ©› ©› ©› ©›¡©›¡©›¡©›¡©›¡ª›¡ª›¢ª›¢ª›jycjycjycjycjycjycjycjycjycjycjycjycjycjycjycjycjycjycjycjycjycjycjycjycjycjycjycjycjycjycjycjycZPKZPKZPKZPKZPKZPKZPKZPKZPKZPKZPKZPKZPKZPKZPKZPK“ ›“ ›“ ›“ ›”¡›”¡›”¡›•¡›•¡›•¡›•¡›•¡›†”ƒ‡”ƒ‡”ƒ‡”ƒ—¢›—¢›—¢›—¢›—£›—£›w`Qw`Qw`Qw`Qw`Qw`Qw`Qw`Qw`Qw`Qw`Qw`Qw`Qw`QÔ®‰Ô®‰Ô®‰Ô®‰Ô®‰Ô®‰Ô®‰Ô®‰Ô®‰Ô®‰Ô®‰Ô®‰Ô®‰Ô®‰Ô®‰Ô®‰Ô®‰w`Qž¨›Ÿ¨›Ÿ¨›Ÿ¨›Ÿ¨›Ÿ¨›Ÿ©› ©› ©› ©›¡©›¡©›¡©›¡©›¡ª›¡ª›¢ª›jycjycjycjycjycjycjycjycjycjycjycjycjycjycjycjycjycjycjycjycjycjycjycjycjycjycjycjycjycjycjycjycjycZPKZPKZPKZPKZPKZPKZPKZPKZPKZPKZPKZPKZPKZPKZPKZPK“ ›“ ›“ ›“ ›”¡›”¡›”¡›•¡›•¡›•¡›•¡›•¡›•¢›–¢›–¢›–¢›—¢›—¢›—¢›—¢›—£›w`Qw`Qw`Qw`Qw`Qw`Qw`Qw`Qw`Qw`Qw`Qw`Qw`QÔ®‰Ô®‰Ô®‰Ô®‰Ô®‰Ô®‰Ô®‰Ô®‰Ô®‰Ô®‰Ô®‰Ô®‰Ô®‰Ô®‰Ô®‰Ô®‰Ô®‰Ô®‰Ô®‰Ô®‰Ô®‰Ÿ¨›Ÿ¨›Ÿ¨›Ÿ¨›Ÿ¨›Ÿ©› ©› ©› ©›¡©›¡©›¡©›¡©›¡ª›¡ª›¢ª›jycjycjycjycjycjycjycjycjycjycjycjycjycjycjycjycjycjycjycjycjycjycjycjycjycjycjycjycjycjycjycjycjycZPKZPKZPKZPKZPKZPKZPKZPKZPKZPKZPKZPKZPKZPKZPKZPK“ ›“ ›“ ›“ ›”¡›”¡›”¡›•¡›•¡›•¡›•¡›•¡›•¢›–¢›–¢›–¢›—¢›—¢›—¢›—¢›w`Qw`Qw`Qw`Qw`Qw`Qw`Qw`Qw`Qw`Qw`Qw`QÔ®‰Ô®‰Ô®‰Ô®‰Ô®‰Ô®‰Ô®‰Ô®‰Ô®‰Ô®‰Ô®‰Ô®‰Ô®‰Ô®‰Ô®‰Ô®‰Ô®‰Ô®‰Ô®‰Ô®‰Ô®‰Ô®‰Ô®‰Ô®‰Ô®‰Ÿ¨›Ÿ¨›Ÿ¨›Ÿ©› ©› ©› ©›¡©›¡©›¡©›¡©›¡ª›¡ª›jycjycjycjycjycjycjycjycjycjycjycjycjycjycjycjycjycjycjycjycjycjycjycjycjycjycjycjycjycjycjycjycjycjycZPKZPKZPKZPKZPKZPKZPKZPKZPKZPKZPKZPKZPKZPKZPKZPK“ ›“ ›“ ›“ ›”¡›”¡›”¡›•¡›•¡›•¡›•¡›•¡›•¢›–¢›–¢›–¢›—¢›—¢›—¢›w`Qw`Qw`Qw`Qw`Qw`Qw`Qw`Qw`Qw`Qw`Qw`QÔ®‰Ô®‰Ô®‰Ô®‰Ô®‰Ô®‰Ô®‰Ô®‰Ô®‰Ô®‰Ô®‰Ô®‰Ô®‰Ô®‰Ô®‰Ô®‰Ô®‰Ô®‰Ô®‰Ô®‰Ô®‰Ô®‰Ô®‰Ô®‰Ô®‰Ô®‰Ô®‰Ÿ¨›Ÿ¨›Ÿ©› ©› ©› ©›¡©›¡©›¡©›¡©›¡ª›¡ª›jycjycjycjycjycjycjycjycjycjycjycjycjycjycjycjycjycjycjycjycjycjycjycjycjycjycjycjycjycjycjycjycjycjycZPKZPKZPKZPKZPKZPKZPKZPKZPKZPKZPKZPKZPKZPKZPKZPK“ ›“ ›“ ›“ ›”¡›”¡›”¡›•¡›•¡›•¡›•¡›•¡›•¢›–¢›–¢›–¢›—¢›—¢›—¢›w`Qw`Qw`Qw`Qw`Qw`Qw`Qw`Qw`Qw`QÔ®‰Ô®‰Ô®‰Ô®‰Ô®‰Ô®‰Ô®‰Ô®‰Ô®‰Ô®‰Ô®‰Ô®‰Ô®‰Ô®‰Ô®‰Ô®‰Ô®‰Ô®‰Ô®‰Ô®‰Ô®‰Ô®‰Ô®‰Ô®‰Ô®‰Ô®‰Ô®‰Ô®‰Ô®‰Ô®‰Ô®‰Ÿ©› ©› ©› ©›¡©›¡©›¡©›¡©›¡ª›¡ª›jycjycjycjycjycjycjycjycjycjycjycjycjycjycjycjycjycjycjycjycjycjycjycjycjycjycjycjycjycjycjycjycjycjycZPKZPKZPKZPKZPKZPKZPKZPKZPKZPKZPKZPKZPKZPKZPKZPK“ ›“ ›“ ›“ ›”¡›”¡›”¡›•¡›•¡›•¡›•¡›•¡›•¢›–¢›–¢›–¢›—¢›—¢›w`Qw`Qw`Qw`Qw`Qw`Qw`Qw`Qw`Qw`QÔ®‰Ô®‰Ô®‰Ô®‰Ô®‰Ô®‰Ô®‰Ô®‰Ô®‰Ô®‰Ô®‰Ô®‰\VQ\VQÔ®‰Ô®‰Ô®‰Ô®‰Ô®‰Ô®‰Ô®‰Ô®‰Ô®‰Ô®‰Ô®‰Ô®‰Ô®‰Ô®‰Ô®‰Ô®‰Ô®‰Ô®‰Ô®‰ ©› ©› ©›¡©›¡©›¡©›¡©›¡ª›jycjycjycjycjycjycjycjycjycjycjycjycjycjycjycjycjycjycjycjycjycjycjycjycjycjycjycjycjycjycjycjycjycjycjycZPKZPKZPKZPKZPKZPKZPKZPKZPKZPKZPKZPKZPKZPKZPKZPK“ ›“ ›“ ›“ ›”¡›”¡›”¡›•¡›•¡›•¡›•¡›•¡›•¢›–¢›–¢›–¢›—¢›—¢›w`Qw`Qw`Qw`Qw`Qw`Qw`Qw`Qw`Qw`QÔ®‰Ô®‰Ô®‰Ô®‰Ô®‰Ô®‰Ô®‰Ô®‰Ô®‰Ô®‰Ô®‰\VQ\VQ\VQ\VQÔ®‰Ô®‰Ô®‰Ô®‰Ô®‰Ô®‰Ô®‰Ô®‰Ô®‰Ô®‰Ô®‰Ô®‰Ô®‰Ô®‰Ô®‰Ô®‰Ô®‰Ô®‰ ©› ©› ©›¡©›¡©›¡©›¡©›¡ª›jycjycjycjycjycjycjycjycjycjycjycjycjycjycjycjycjycjycjycjycjycjycjycjycjycjycjycjycjycjycjycjycjycjycjycZPKZPKZPKZPKZPKZPKZPKZPKZPKZPKZPKZPKZPKZPKZPKZPK“ ›“ ›“ ›“ ›”¡›”¡›”¡›•¡›•¡›•¡›•¡›•¡›•¢›–¢›–¢›–¢›—¢›w`Qw`Qw`Qw`Qw`Qw`Qw`Qw`Qw`Qw`QÔ®‰Ô®‰Ô®‰Ô®‰Ô®‰Ô®‰Ô®‰Ô®‰Ô®‰Ô®‰Ô®‰Ô®‰\VQ\VQ\VQ\VQÔ®‰Ô®‰Ô®‰Ô®‰Ô®‰Ô®‰Ô®‰Ô®‰Ô®‰±lc±lcÔ®‰Ô®‰Ô®‰Ô®‰Ô®‰Ô®‰Ô®‰Ô®‰ ©› ©›¡©›¡©›¡©›¡©›¡ª›jycjycjycjycjycjycjycjycjycjycjycjycjycjycjycjycjycjycjycjycjycjycjycjycjycjycjycjycjycjycjycjycjycjycjycZPKZPKZPKZPKZPKZPKZPKZPKZPKZPKZPKZPKZPKZPKZPKZPK“ ›“ ›“ ›“ ›”¡›”¡›”¡›•¡›•¡›•¡›•¡›•¡›•¢›–¢›–¢›–¢›—¢›w`Qw`Qw`Qw`Qw`Qw`Qw`Qw`Qw`QÔ®‰Ô®‰Ô®‰Ô®‰Ô®‰Ô®‰Ô®‰Ô®‰Ô®‰Ô®‰Ô®‰Ô®‰Ô®‰Ô®‰\VQ\VQÔ®‰Ô®‰Ô®‰Ô®‰Ô®‰Ô®‰Ô®‰Ô®‰Ô®‰Ô®‰Ô®‰±lc±lcÔ®‰Ô®‰Ô®‰Ô®‰Ô®‰Ô®‰Ô®‰Ô®‰Æ¢€Æ¢€Æ¢€Æ¢€Æ¢€Æ¢€Æ¢€Æ¢€Æ¢€Æ¢€Æ¢€jycjycjycjycjycjycjycjycjycjycjycjycjycjycjycjycjycjycjycjycjycjycjycjycjycjycjycjycjycjycZPKZPKZPKZPKZPKZPKZPKZPKZPKZPKZPKZPKZPKZPKZPKZPK“ ›“ ›“ ›“ ›”¡›”¡›”¡›•¡›•¡›•¡›•¡›•¡›•¢›–¢›–¢›–¢›—¢›w`Qw`Qw`Qw`Qw`Qw`Qw`Qw`Qw`QÔ®‰Ô®‰Ô®‰Ô®‰Ô®‰Ô®‰Ô®‰Ô®‰Ô®‰Ô®‰Ô®‰Ô®‰Ô®‰Ô®‰Ô®‰Ô®‰Ô®‰Ô®‰Ô®‰Ô®‰Ô®‰Ô®‰Ô®‰Ô®‰Ô®‰Ô®‰Ô®‰±lc±lc±lcÔ®‰Ô®‰Ô®‰Ô®‰Ô®‰Ô®‰Ô®‰Æ¢€Æ¢€Æ¢€Æ¢€Æ¢€Æ¢€Æ¢€Æ¢€Æ¢€Æ¢€Æ¢€jycjycjycjycjycjycjycjycjycjycjycjycjycjycjycjycjycjycjycjycjycjycjycjycjycjycjycjycjycjycZPKZPKZPKZPKZPKZPKZPKZPKZPKZPKZPKZPKZPKZPKZPKZPK“ ›“ ›“ ›“ ›”¡›”¡›”¡›•¡›•¡›•¡›•¡›•¡›•¢›–¢›–¢›–¢›w`Qw`Qw`Qw`Qw`Qw`Qw`Qw`Qw`Qw`QÔ®‰Ô®‰Ô®‰Ô®‰Ô®‰Ô®‰Ô®‰Ô®‰Ô®‰Ô®‰Ô®‰Ô®‰Ô®‰Ô®‰Ô®‰Ô®‰Ô®‰Ô®‰Ô®‰Ô®‰Ô®‰Ô®‰Ô®‰Ô®‰Ô®‰Ô®‰Ô®‰Ô®‰±lc±lcÔ®‰Ô®‰Ô®‰Ô®‰Ô®‰Ô®‰Ô®‰Æ¢€Æ¢€Æ¢€Æ¢€Æ¢€Æ¢€Æ¢€Æ¢€Æ¢€Æ¢€Æ¢€jycjycjycjycjycjycjycjycjycjycjycjycjycjycjycjycjycjycjycjycjycjycjycjycjycjycjycjycjycjycZPKZPKZPKZPKZPKZPKZPKZPKZPKZPKZPKZPKZPKZPKZPKZPK“ ›“ ›“ ›“ ›”¡›”¡›”¡›•¡›•¡›•¡›•¡›•¡›•¢›–¢›–¢›–¢›w`Qw`Qw`Qw`Qw`Qw`Qw`Qw`Qw`QÔ®‰Ô®‰Ô®‰Ô®‰Ô®‰Ô®‰Ô®‰Ô®‰Ô®‰Ô®‰Ô®‰Ô®‰Ô®‰Ô®‰Ô®‰Ô®‰Ô®‰Ô®‰Ô®‰Ô®‰Ô®‰Ô®‰Ô®‰Ô®‰Ô®‰Ô®‰Ô®‰Ô®‰Ô®‰±lc±lc±lcÔ®‰Ô®‰Ô®‰Ô®‰Ô®‰Ô®‰Ô®‰Æ¢€Æ¢€Æ¢€Æ¢€Æ¢€Æ¢€Æ¢€Æ¢€Æ¢€Æ¢€jycjycjycjycjycjycjycjycjycjycjycjycjycjycjycjycjycjycjycjycjycjycjycjycjycjycjycjycjycjycZPKZPKZPKZPKZPKZPKZPKZPKZPKZPKZPKZPKZPKZPKZPKZPK“ ›“ ›“ ›“ ›”¡›”¡›”¡›•¡›•¡›•¡›•¡›•¡›•¢›–¢›–¢›–¢›w`Qw`Qw`Qw`Qw`Qw`Qw`Qw`Qw`QÔ®‰Ô®‰Ô®‰Ô®‰Ô®‰Ô®‰Ô®‰Ô®‰Ô®‰Ô®‰Ô®‰Ô®‰Ô®‰Ô®‰Ô®‰Ô®‰Ô®‰Ô®‰Ô®‰Ô®‰Ô®‰Ô®‰Ô®‰Ô®‰Ô®‰Ô®‰Ô®‰Ô®‰Ô®‰±lc±lc±lcÔ®‰Ô®‰Ô®‰Ô®‰Ô®‰Ô®‰Ô®‰Æ¢€Æ¢€Æ¢€Æ¢€Æ¢€Æ¢€Æ¢€Æ¢€Æ¢€Æ¢€jycjycjycjycjycjycjycjycjycjycjycjycjycjycjycjycjycjycjycjycjycjycjycjycjycjycjycjycjycjycZPKZPKZPKZPKZPKZPKZPKZPKZPKZPKZPKZPKZPKZPKZPKZPK“ ›“ ›“ ›“ ›”¡›”¡›”¡›•¡›•¡›•¡›•¡›•¡›•¢›–¢›–¢›–¢›w`Qw`Qw`Qw`Qw`Qw`Qw`Qw`Qw`QÔ®‰Ô®‰Ô®‰Ô®‰Ô®‰Ô®‰Ô®‰Ô®‰Ô®‰Ô®‰Ô®‰Ô®‰Ô®‰Ô®‰Ô®‰Ô®‰Ô®‰Ô®‰Ô®‰Ô®‰Ô®‰Ô®‰Ô®‰Ô®‰Ô®‰Ô®‰Ô®‰Ô®‰Ô®‰±lc±lc±lcÔ®‰Ô®‰Ô®‰Ô®‰Ô®‰Ô®‰Ô®‰Æ¢€Æ¢€Æ¢€Æ¢€Æ¢€Æ¢€Æ¢€Æ¢€Æ¢€Æ¢€jycjycjycjycjycjycjycjycjycjycjycjycjycjycjycjycjycjycjycjycjycjycjycjycjycjycjycjycjycjycZPKZPKZPKZPKZPKZPKZPKZPKZPKZPKZPKZPKZPKZPKZPKZPK“ ›“ ›“ ›“ ›”¡›”¡›”¡›•¡›•¡›•¡›•¡›•¡›•¢›–¢›–¢›–¢›w`Qw`Qw`Qw`Qw`Qw`Qw`Qw`Qw`QÔ®‰Ô®‰Ô®‰Ô®‰Ô®‰Ô®‰Ô®‰Ô®‰Ô®‰Ô®‰Ô®‰Ô®‰Ô®‰Ô®‰Ô®‰Ô®‰Ô®‰Ô®‰Ô®‰Ô®‰Ô®‰Ô®‰Ô®‰Ô®‰Ô®‰Ô®‰Ô®‰Ô®‰Ô®‰±lc±lc±lcÔ®‰Ô®‰Ô®‰Ô®‰Ô®‰Ô®‰Ô®‰Æ¢€Æ¢€Æ¢€Æ¢€Æ¢€Æ¢€Æ¢€Æ¢€Æ¢€Æ¢€jycjycjycjycjycjycjycjycjycjycjycjycjycjycjycjycjycjycjycjycjycjycjycjycjycjycjycjycjycjycZPKZPKZPKZPKZPKZPKZPKZPKZPKZPKZPKZPKZPKZPKZPKZPK“ ›“ ›“ ›“ ›”¡›”¡›”¡›•¡›•¡›•¡›•¡›•¡›•¢›–¢›–¢›–¢›w`Qw`Qw`Qw`Qw`Qw`Qw`Qw`Qw`QÔ®‰Ô®‰Ô®‰Ô®‰Ô®‰Ô®‰Ô®‰Ô®‰Ô®‰Ô®‰Ô®‰Ô®‰Ô®‰Ô®‰Ô®‰Ô®‰Ô®‰Ô®‰Ô®‰Ô®‰Ô®‰Ô®‰Ô®‰Ô®‰Ô®‰Ô®‰Ô®‰Ô®‰Ô®‰±lc±lc±lcÔ®‰Ô®‰Ô®‰Ô®‰Ô®‰Ô®‰Ô®‰Æ¢€Æ¢€Æ¢€Æ¢€Æ¢€Æ¢€Æ¢€Æ¢€Æ¢€Æ¢€jycjycjycjycjycjycjycjycjycjycjycjycjycjycjycjycjycjycjycjycjycjycjycjycjycjycjycjycjycjycZPKZPKZPKZPKZPKZPKZPKZPKZPKZPKZPKZPKZPKZPKZPKZPK“ ›“ ›“ ›“ ›”¡›”¡›”¡›•¡›•¡›•¡›•¡›•¡›•¢›–¢›–¢›–¢›w`Qw`Qw`Qw`Qw`Qw`Qw`Qw`Qw`QÔ®‰Ô®‰Ô®‰Ô®‰Ô®‰Ô®‰Ô®‰Ô®‰Ô®‰Ô®‰Ô®‰Ô®‰Ô®‰Ô®‰Ô®‰Ô®‰Ô®‰Ô®‰Ô®‰Ô®‰Ô®‰Ô®‰Ô®‰Ô®‰Ô®‰Ô®‰Ô®‰Ô®‰Ô®‰±lc±lc±lcÔ®‰Ô®‰Ô®‰Ô®‰Ô®‰Ô®‰Ô®‰Æ¢€Æ¢€Æ¢€Æ¢€Æ¢€Æ¢€Æ¢€Æ¢€Æ¢€Æ¢€jycjycjycjycjycjycjycjycjycjycjycjycjycjycjycjycjycjycjycjycjycjycjycjycjycjycjycjycjycjycZPKZPKZPKZPKZPKZPKZPKZPKZPKZPKZPKZPKZPKZPKZPKZPK“ ›“ ›“ ›“ ›”¡›”¡›”¡›•¡›•¡›•¡›•¡›•¡›•¢›–¢›–¢›–¢›w`Qw`Qw`Qw`Qw`Qw`Qw`Qw`Qw`Qw`QÔ®‰Ô®‰Ô®‰Ô®‰Ô®‰Ô®‰Ô®‰Ô®‰Ô®‰Ô®‰Ô®‰Ô®‰Ô®‰Ô®‰Ô®‰Ô®‰Ô®‰Ô®‰Ô®‰Ô®‰Ô®‰Ô®‰Ô®‰Ô®‰Ô®‰Ô®‰Ô®‰Ô®‰±lc±lcÔ®‰Ô®‰Ô®‰Ô®‰Ô®‰Ô®‰Ô®‰Æ¢€Æ¢€Æ¢€Æ¢€Æ¢€Æ¢€Æ¢€Æ¢€Æ¢€Æ¢€Æ¢€jycjycjycjycjycjycjycjycjycjycjycjycjycjycjycjycjycjycjycjycjycjycjycjycjycjycjycjycjycjycZPKZPKZPKZPKZPKZPKZPKZPKZPKZPKZPKZPKZPKZPKZPKZPK“ ›“ ›“ ›“ ›”¡›”¡›”¡›•¡›•¡›•¡›•¡›•¡›•¢›–¢›–¢›–¢›—¢›w`Qw`Qw`Qw`Qw`Qw`Qw`Qw`Qw`QÔ®‰Ô®‰Ô®‰Ô®‰Ô®‰Ô®‰Ô®‰Ô®‰Ô®‰Ô®‰Ô®‰Ô®‰Ô®‰Ô®‰Ô®‰Ô®‰Ô®‰Ô®‰Ô®‰Ô®‰Ô®‰Ô®‰Ô®‰Ô®‰Ô®‰Ô®‰Ô®‰±lc±lc±lcÔ®‰Ô®‰Ô®‰Ô®‰Ô®‰Ô®‰Ô®‰Æ¢€Æ¢€Æ¢€Æ¢€Æ¢€Æ¢€Æ¢€Æ¢€Æ¢€Æ¢€Æ¢€jycjycjycjycjycjycjycjycjycjycjycjycjycjycjycjycjycjycjycjycjycjycjycjycjycjycjycjycjycjycZPKZPKZPKZPKZPKZPKZPKZPKZPKZPKZPKZPKZPKZPKZPKZPK“ ›“ ›“ ›“ ›”¡›”¡›”¡›•¡›•¡›•¡›•¡›•¡›•¢›–¢›–¢›–¢›—¢›w`Qw`Qw`Qw`Qw`Qw`Qw`Qw`Qw`QÔ®‰Ô®‰Ô®‰Ô®‰Ô®‰Ô®‰Ô®‰Ô®‰Ô®‰Ô®‰Ô®‰Ô®‰Ô®‰Ô®‰\VQ\VQÔ®‰Ô®‰Ô®‰Ô®‰Ô®‰Ô®‰Ô®‰Ô®‰Ô®‰Ô®‰Ô®‰±lc±lcÔ®‰Ô®‰Ô®‰Ô®‰Ô®‰Ô®‰Ô®‰Ô®‰Æ¢€Æ¢€Æ¢€Æ¢€Æ¢€Æ¢€Æ¢€Æ¢€Æ¢€Æ¢€Æ¢€jycjycjycjycjycjycjycjycjycjycjycjycjycjycjycjycjycjycjycjycjycjycjycjycjycjycjycjycjycjycZPKZPKZPKZPKZPKZPKZPKZPKZPKZPKZPKZPKZPKZPKZPKZPK“ ›“ ›“ ›“ ›”¡›”¡›”¡›•¡›•¡›•¡›•¡›•¡›•¢›–¢›–¢›–¢›—¢›w`Qw`Qw`Qw`Qw`Qw`Qw`Qw`Qw`Qw`QÔ®‰Ô®‰Ô®‰Ô®‰Ô®‰Ô®‰Ô®‰Ô®‰Ô®‰Ô®‰Ô®‰Ô®‰\VQ\VQ\VQ\VQÔ®‰Ô®‰Ô®‰Ô®‰Ô®‰Ô®‰Ô®‰Ô®‰Ô®‰±lc±lcÔ®‰Ô®‰Ô®‰Ô®‰Ô®‰Ô®‰Ô®‰Ô®‰ ©› ©›¡©›¡©›¡©›¡©›¡ª›jycjycjycjycjycjycjycjycjycjycjycjycjycjycjycjycjycjycjycjycjycjycjycjycjycjycjycjycjycjycjycjycjycjycjycZPKZPKZPKZPKZPKZPKZPKZPKZPKZPKZPKZPKZPKZPKZPKZPK“ ›“ ›“ ›“ ›”¡›”¡›”¡›•¡›•¡›•¡›•¡›•¡›•¢›–¢›–¢›–¢›—¢›—¢›w`Qw`Qw`Qw`Qw`Qw`Qw`Qw`Qw`Qw`QÔ®‰Ô®‰Ô®‰Ô®‰Ô®‰Ô®‰Ô®‰Ô®‰Ô®‰Ô®‰Ô®‰\VQ\VQ\VQ\VQÔ®‰Ô®‰Ô®‰Ô®‰Ô®‰Ô®‰Ô®‰Ô®‰Ô®‰Ô®‰Ô®‰Ô®‰Ô®‰Ô®‰Ô®‰Ô®‰Ô®‰Ô®‰ ©› ©› ©›¡©›¡©›¡©›¡©›¡ª›jycjycjycjycjycjycjycjycjycjycjycjycjycjycjycjycjycjycjycjycjycjycjycjycjycjycjycjycjycjycjycjycjycjycjycZPKZPKZPKZPKZPKZPKZPKZPKZPKZPKZPKZPKZPKZPKZPKZPK“ ›“ ›“ ›“ ›”¡›”¡›”¡›•¡›•¡›•¡›•¡›•¡›•¢›–¢›–¢›–¢›—¢›—¢›w`Qw`Qw`Qw`Qw`Qw`Qw`Qw`Qw`Qw`QÔ®‰Ô®‰Ô®‰Ô®‰Ô®‰Ô®‰Ô®‰Ô®‰Ô®‰Ô®‰Ô®‰Ô®‰\VQ\VQÔ®‰Ô®‰Ô®‰Ô®‰Ô®‰Ô®‰Ô®‰Ô®‰Ô®‰Ô®‰Ô®‰Ô®‰Ô®‰Ô®‰Ô®‰Ô®‰Ô®‰Ô®‰Ô®‰ ©› ©› ©›¡©›¡©›¡©›¡©›¡ª›jycjycjycjycjycjycjycjycjycjycjycjycjycjycjycjycjycjycjycjycjycjycjycjycjycjycjycjycjycjycjycjycjycjycjycZPKZPKZPKZPKZPKZPKZPKZPKZPKZPKZPKZPKZPKZPKZPKZPK“ ›“ ›“ ›“ ›”¡›”¡›”¡›•¡›•¡›•¡›•¡›•¡›•¢›–¢›–¢›–¢›—¢›—¢›—¢›w`Qw`Qw`Qw`Qw`Qw`Qw`Qw`Qw`Qw`QÔ®‰Ô®‰Ô®‰Ô®‰Ô®‰Ô®‰Ô®‰Ô®‰Ô®‰Ô®‰Ô®‰Ô®‰Ô®‰Ô®‰Ô®‰Ô®‰Ô®‰Ô®‰Ô®‰Ô®‰Ô®‰Ô®‰Ô®‰Ô®‰Ô®‰Ô®‰Ô®‰Ô®‰Ô®‰Ô®‰Ô®‰Ÿ©› ©› ©› ©›¡©›¡©›¡©›¡©›¡ª›¡ª›jycjycjycjycjycjycjycjycjycjycjycjycjycjycjycjycjycjycjycjycjycjycjycjycjycjycjycjycjycjycjycjycjycjycZPKZPKZPKZPKZPKZPKZPKZPKZPKZPKZPKZPKZPKZPKZPKZPK“ ›“ ›“ ›“ ›”¡›”¡›”¡›•¡›•¡›•¡›•¡›•¡›•¢›–¢›–¢›–¢›—¢›—¢›—¢›w`Qw`Qw`Qw`Qw`Qw`Qw`Qw`Qw`Qw`Qw`Qw`QÔ®‰Ô®‰Ô®‰Ô®‰Ô®‰Ô®‰Ô®‰Ô®‰Ô®‰Ô®‰Ô®‰Ô®‰Ô®‰Ô®‰Ô®‰Ô®‰Ô®‰Ô®‰Ô®‰Ô®‰Ô®‰Ô®‰Ô®‰Ô®‰Ô®‰Ô®‰Ô®‰Ÿ¨›Ÿ¨›Ÿ©› ©› ©› ©›¡©›¡©›¡©›¡©›¡ª›¡ª›jycjycjycjycjycjycjycjycjycjycjycjycjycjycjycjycjycjycjycjycjycjycjycjycjycjycjycjycjycjycjycjycjycjycZPKZPKZPKZPKZPKZPKZPKZPKZPKZPKZPKZPKZPKZPKZPKZPK“ ›“ ›“ ›“ ›”¡›”¡›”¡›•¡›•¡›•¡›•¡›•¡›•¢›–¢›–¢›–¢›—¢›—¢›—¢›—¢›w`Qw`Qw`Qw`Qw`Qw`Qw`Qw`Qw`Qw`Qw`Qw`QÔ®‰Ô®‰Ô®‰Ô®‰Ô®‰Ô®‰Ô®‰Ô®‰Ô®‰Ô®‰Ô®‰Ô®‰Ô®‰Ô®‰Ô®‰Ô®‰Ô®‰Ô®‰Ô®‰Ô®‰Ô®‰Ô®‰Ô®‰Ô®‰Ô®‰Ÿ¨›Ÿ¨›Ÿ¨›Ÿ©› ©› ©› ©›¡©›¡©›¡©›¡©›¡ª›¡ª›jycjycjycjycjycjycjycjycjycjycjycjycjycjycjycjycjycjycjycjycjycjycjycjycjycjycjycjycjycjycjycjycjycjycZPKZPKZPKZPKZPKZPKZPKZPKZPKZPKZPKZPKZPKZPKZPKZPK“ ›“ ›“ ›“ ›”¡›”¡›”¡›•¡›•¡›•¡›•¡›•¡›•¢›–¢›–¢›–¢›—¢›—¢›—¢›—¢›—£›w`Qw`Qw`Qw`Qw`Qw`Qw`Qw`Qw`Qw`Qw`Qw`Qw`QÔ®‰Ô®‰Ô®‰Ô®‰Ô®‰Ô®‰Ô®‰Ô®‰Ô®‰Ô®‰Ô®‰Ô®‰Ô®‰Ô®‰Ô®‰Ô®‰Ô®‰Ô®‰Ô®‰Ô®‰Ô®‰Ÿ¨›Ÿ¨›Ÿ¨›Ÿ¨›Ÿ¨›Ÿ©› ©› ©› ©›¡©›¡©›¡©›¡©›¡ª›¡ª›¢ª›jycjycjycjycjycjycjycjycjycjycjycjycjycjycjycjycjycjycjycjycjycjycjycjycjycjycjycjycjycjycjycjycjycZPKZPKZPKZPKZPKZPKZPKZPKZPKZPKZPKZPKZPKZPKZPKZPK“ ›“ ›“ ›“ ›”¡›”¡›”¡›•¡›•¡›•¡›•¡›•¡›•¢›–¢›–¢›–¢›—¢›—¢›—¢›—¢›—£›—£›w`Qw`Qw`Qw`Qw`Qw`Qw`Qw`Qw`Qw`Qw`Qw`Qw`Qw`QÔ®‰Ô®‰Ô®‰Ô®‰Ô®‰Ô®‰Ô®‰Ô®‰Ô®‰Ô®‰Ô®‰Ô®‰Ô®‰Ô®‰Ô®‰Ô®‰Ô®‰w`Qž¨›Ÿ¨›Ÿ¨›Ÿ¨›Ÿ¨›Ÿ¨›Ÿ©› ©› ©› ©›¡©›¡©›¡©›¡©›¡ª›¡ª›¢ª›jycjycjycjycjycjycjycjycjycjycjycjycjycjycjycjycjycjycjycjycjycjycjycjycjycjycjycjycjycjycjycjycjycZPKZPKZPKZPKZPKZPKZPKZPKZPKZPKZPKZPKZPKZPKZPKZPK“ ›“ ›“ ›“ ›”¡›”¡›”¡›•¡›•¡›•¡›•¡›•¡›•¢›–¢›–¢›–¢›—¢›—¢›—¢›—¢›—£›—£›˜£›w`Qw`Qw`Qw`Qw`Qw`Qw`Qw`Qw`Qw`Qw`Qw`Qw`Qw`Qw`Qw`Qw`QÔ®‰Ô®‰Ô®‰Ô®‰Ô®‰Ô®‰Ô®‰Ô®‰Ô®‰w`Qw`Qw`Qw`Qž¨›ž¨›Ÿ¨›Ÿ¨›Ÿ¨›Ÿ¨›Ÿ¨›Ÿ©› ©› ©› ©›¡©›¡©›¡©›¡©›¡ª›¡ª›¢ª›¢ª›jycjycjycjycjycjycjycjycjycjycÖ¹cÖ¹cÖ¹cjycjycjycjycjycjycjycjycjycjycjycjycjycjycjycjycjycjycjycZPKZPKZPKZPKZPKZPKZPKZPKZPKZPKZPKZPKZPKZPKZPKZPK“ ›“ ›“ ›“ ›”¡›”¡›”¡›•¡›•¡›•¡›•¡›•¡›•¢›–¢›–¢›–¢›—¢›—¢›—¢›—¢›—£›—£›˜£›˜£›w`Qw`Qw`Qw`Qw`Qw`Qw`Qw`Qw`Qw`Qw`Qw`Qw`Qw`Qw`Qw`Qw`Qw`Qw`Qw`Qw`Qw`Qw`Qw`Qw`Qw`Qw`Qw`Qž¨›ž¨›ž¨›Ÿ¨›Ÿ¨›Ÿ¨›Ÿ¨›Ÿ¨›Ÿ©› ©› ©› ©›¡©›¡©›¡©›¡©›¡ª›¡ª›¢ª›¢ª›¢ª›jycjycjycjycjycjycjycjycÖ¹cÖ¹cÖ¹cÖ¹cÖ¹cjycjycjycjycjycjycjycjycjycjycjycjycjycjycjycjycjycjycZPKZPKZPKZPKZPKZPKZPKZPKZPKZPKZPKZPKZPKZPKZPKZPK“ ›“ ›“ ›“ ›”¡›”¡›”¡›•¡›•¡›•¡›•¡›•¡›•¢›–¢›–¢›–¢›—¢›—¢›—¢›—¢›—£›—£›˜£›˜£›˜¤›™¤›w`Qw`Qw`Qw`Qw`Qw`Qw`Qw`Qw`Qw`Qw`Qw`Qw`Qw`Qw`Qw`Qw`Qw`Qw`Qw`Qw`Qw`Qw`Qw`Qž§›ž§›ž¨›ž¨›ž¨›Ÿ¨›Ÿ¨›Ÿ¨›Ÿ¨›Ÿ¨›Ÿ©› ©› ©› ©›¡©›¡©›¡©›¡©›¡ª›¡ª›¢ª›¢ª›¢ª›jycjycjycjycjycjycjycÖ¹cÖ¹cÖ¹cÖ¹cÖ¹cÖ¹cÖ¹cjycjycjycjycjycjycjycjycjycjycjycjycjycjycjycjycjycZPKZPKZPKZPKZPKZPKZPKZPKZPKZPKZPKZPKZPKZPKZPKZPK“ ›“ ›“ ›“ ›”¡›”¡›”¡›•¡›•¡›•¡›•¡›•¡›•¢›–¢›–¢›–¢›—¢›—¢›—¢›—¢›—£›—£›˜£›˜£›˜¤›™¤›™¤›w`Qw`Qw`Qw`Qw`Qw`Qw`Qw`Qw`Qw`Qw`Qw`Qw`Qw`Qw`Qw`Qw`Qw`Qw`Qw`Qw`Qw`Qž§›ž§›ž§›ž¨›ž¨›ž¨›Ÿ¨›Ÿ¨›Ÿ¨›Ÿ¨›Ÿ¨›Ÿ©› ©› ©› ©›¡©›¡©›¡©›¡©›¡ª›¡ª›¢ª›¢ª›¢ª›£ª›jycjycjycjycjycjycÖ¹cÖ¹cÖ¹cÖ¹cÖ¹cÖ¹cÖ¹cjycjycjycjycjycjycjycjycjycjycjycjycjycjycjycjycjycZPKZPKZPKZPKZPKZPKZPKZPKZPKZPKZPKZPKZPKZPKZPKZPK“ ›“ ›“ ›“ ›”¡›”¡›”¡›•¡›•¡›•¡›•¡›•¡›•¢›–¢›–¢›–¢›—¢›—¢›—¢›—¢›—£›—£›˜£›˜£›˜¤›™¤›™¤›™¤›™¤›™¤›w`Qw`Qw`Qw`Qw`Qw`Qw`Qw`Qw`Qw`Qw`Qw`Qw`Qw`Qw`Qw`Q¦›¦›§›ž§›ž§›ž§›ž¨›ž¨›ž¨›Ÿ¨›Ÿ¨›Ÿ¨›Ÿ¨›Ÿ¨›Ÿ©› ©› ©› ©›¡©›¡©›¡©›¡©›¡ª›¡ª›¢ª›¢ª›¢ª›£ª›£ª›jycjycjycjycjycÖ¹cÖ¹cÖ¹cÖ¹cÖ¹cÖ¹cÖ¹cjycjycjycjycjycjycjycjycjycjycjycjycjycjycjycjycjycZPKZPKZPKZPKZPKZPKZPKZPKZPKZPKZPKZPKZPKZPKZPKZPK“ ›“ ›“ ›“ ›”¡›”¡›”¡›•¡›•¡›•¡›•¡›•¡›•¢›–¢›–¢›–¢›—¢›—¢›—¢›—¢›—£›—£›˜£›˜£›˜¤›™¤›™¤›™¤›™¤›™¤›™¤›š¤›š¥›w`Qw`Qw`Qw`Qw`Qw`Qw`Qw`Qw`Qw`Qœ¦›œ¦›œ¦›¦›¦›§›ž§›ž§›ž§›ž¨›ž¨›ž¨›Ÿ¨›Ÿ¨›Ÿ¨›Ÿ¨›Ÿ¨›Ÿ©› ©› ©› ©›¡©›¡©›¡©›¡©›¡ª›¡ª›¢ª›¢ª›¢ª›£ª›£ª›£ª›jycjycjycjycjycÖ¹cÖ¹cÖ¹cÖ¹cÖ¹cjycjycjycjycjycjycjycjycjycjycjycjycjycjycjycjycjycjycZPKZPKZPKZPKZPKZPKZPKZPKZPKZPKZPKZPKZPKZPKZPKZPK“ ›“ ›“ ›“ ›”¡›”¡›”¡›•¡›•¡›•¡›•¡›•¡›•¢›–¢›–¢›–¢›—¢›—¢›—¢›—¢›—£›—£›˜£›˜£›˜¤›™¤›™¤›™¤›™¤›™¤›™¤›š¤›š¥›š¥›š¥›š¥›š¥››¥››¥››¥›œ¦›œ¦›œ¦›œ¦›œ¦›œ¦›¦›¦›§›ž§›ž§›ž§›ž¨›ž¨›ž¨›Ÿ¨›Ÿ¨›Ÿ¨›Ÿ¨›Ÿ¨›Ÿ©› ©› ©› ©›¡©›¡©›¡©›¡©›¡ª›¡ª›¢ª›¢ª›¢ª›£ª›£ª›£ª›£«›jycjycjycjycjycÖ¹cÖ¹cÖ¹cjycjycjycjycjycjycjycjycjycjycjycjycjycjycjycjycjycjycjycZPKZPKZPKZPKZPKZPKZPKZPKZPKZPKZPKZPKZPKZPKZPKZPK“ ›“ ›“ ›“ ›”¡›”¡›”¡›•¡›•¡›•¡›•¡›•¡›•¢›–¢›–¢›–¢›—¢›—¢›—¢›—¢›—£›—£›˜£›˜£›˜¤›™¤›™¤›™¤›™¤›™¤›™¤›š¤›š¥›š¥›š¥›š¥›š¥››¥››¥››¥›œ¦›œ¦›œ¦›œ¦›œ¦›œ¦›¦›¦›§›ž§›ž§›ž§›ž¨›ž¨›ž¨›Ÿ¨›Ÿ¨›Ÿ¨›Ÿ¨›Ÿ¨›Ÿ©› ©› ©› ©›¡©›¡©›¡©›¡©›¡ª›¡ª›¢ª›¢ª›¢ª›£ª›£ª›£ª›£«›£«›jycjycjycjycjycjycjycjycjycjycjycjycjycjycjycjycjycjycjycjycjycjycjycjycjycjycZPKZPKZPKZPKZPKZPKZPKZPKZPKZPKZPKZPKZPKZPKZPKZPK“ ›“ ›“ ›“ ›”¡›”¡›”¡›•¡›•¡›•¡›•¡›•¡›•¢›–¢›–¢›–¢›—¢›—¢›—¢›—¢›—£›—£›˜£›˜£›˜¤›™¤›™¤›™¤›™¤›™¤›™¤›š¤›š¥›š¥›š¥›š¥›š¥››¥››¥››¥›œ¦›œ¦›œ¦›œ¦›œ¦›œ¦›¦›¦›§›ž§›ž§›ž§›ž¨›ž¨›ž¨›Ÿ¨›Ÿ¨›Ÿ¨›Ÿ¨›Ÿ¨›Ÿ©› ©› ©› ©›¡©›¡©›¡©›¡©›¡ª›¡ª›¢ª›¢ª›¢ª›£ª›£ª›£ª›£«›£«›£«›jycjycjycjycjycjycjycjycjycjycjycjycjycjycjycjycjycjycjycjycjycjycjycjycjycZPKZPKZPKZPKZPKZPKZPKZPKZPKZPKZPKZPKZPKZPKZPKZPK“ ›“ ›“ ›“ ›”¡›”¡›”¡›•¡›•¡›•¡›•¡›•¡›•¢›–¢›–¢›–¢›—¢›—¢›—¢›—¢›—£›—£›˜£›˜£›˜¤›™¤›™¤›™¤›™¤›™¤›™¤›š¤›š¥›š¥›š¥›š¥›š¥››¥››¥››¥›œ¦›œ¦›œ¦›œ¦›œ¦›œ¦›¦›¦›§›ž§›ž§›ž§›ž¨›ž¨›ž¨›Ÿ¨›Ÿ¨›Ÿ¨›Ÿ¨›Ÿ¨›Ÿ©› ©› ©› ©›¡©›¡©›¡©›¡©›¡ª›¡ª›¢ª›¢ª›¢ª›£ª›£ª›£ª›£«›£«›£«›¤«›jycjycjycjycjycjycjycjycjycjycjycjycjycjycjycjycjycjycjycjycjycjycjycjycZPKZPKZPKZPKZPKZPKZPKZPKZPKZPKZPKZPKZPKZPKZPKZPK“ ›“ ›“ ›“ ›”¡›”¡›”¡›•¡›•¡›•¡›•¡›•¡›•¢›–¢›–¢›–¢›—¢›—¢›—¢›—¢›—£›—£›˜£›˜£›˜¤›™¤›™¤›™¤›™¤›™¤›™¤›š¤›š¥›š¥›š¥›š¥›š¥››¥››¥››¥›œ¦›œ¦›œ¦›œ¦›œ¦›œ¦›¦›¦›§›ž§›ž§›ž§›ž¨›ž¨›ž¨›Ÿ¨›Ÿ¨›Ÿ¨›Ÿ¨›Ÿ¨›Ÿ©› ©› ©› ©›¡©›¡©›¡©›¡©›¡ª›¡ª›¢ª›¢ª›¢ª›£ª›£ª›£ª›£«›£«›£«›¤«›¤¬›¤¬›jycjycjycjycjycjycjycjycjycjycjycjycjycjycjycjycjycjycjycjycjycjycZPKZPKZPKZPKZPKZPKZPKZPKZPKZPKZPKZPKZPKZPKZPKZPK“ ›“ ›“ ›“ ›”¡›”¡›”¡›•¡›•¡›•¡›•¡›•¡›•¢›–¢›–¢›–¢›—¢›—¢›—¢›—¢›—£›—£›˜£›˜£›˜¤›™¤›™¤›™¤›™¤›™¤›™¤›š¤›š¥›š¥›š¥›š¥›š¥››¥››¥››¥›œ¦›œ¦›œ¦›œ¦›œ¦›œ¦›¦›¦›§›ž§›ž§›ž§›ž¨›ž¨›ž¨›Ÿ¨›Ÿ¨›Ÿ¨›Ÿ¨›Ÿ¨›Ÿ©› ©› ©› ©›¡©›¡©›¡©›¡©›¡ª›¡ª›¢ª›¢ª›¢ª›£ª›£ª›£ª›£«›£«›£«›¤«›¤¬›¤¬›¥¬›jycjycjycjycjycjycjycjycjycjycjycjycjycjycjycjycjycjycjycjycjycZPKZPKZPKZPKZPKZPKZPKZPKZPKZPKZPKZPKZPKZPKZPKZPK“ ›“ ›“ ›“ ›”¡›”¡›”¡›•¡›•¡›•¡›•¡›•¡›•¢›–¢›–¢›–¢›—¢›—¢›—¢›—¢›—£›—£›˜£›˜£›˜¤›™¤›™¤›™¤›™¤›™¤›™¤›š¤›š¥›š¥›š¥›š¥›š¥››¥››¥››¥›œ¦›œ¦›œ¦›œ¦›œ¦›œ¦›¦›¦›§›ž§›ž§›ž§›ž¨›ž¨›ž¨›Ÿ¨›Ÿ¨›Ÿ¨›Ÿ¨›Ÿ¨›Ÿ©› ©› ©› ©›¡©›¡©›¡©›¡©›¡ª›¡ª›¢ª›¢ª›¢ª›£ª›£ª›£ª›£«›£«›£«›¤«›¤¬›¤¬›¥¬›¥¬›¥¬›jycjycjycjycjycjycjycjycjycjycjycjycjycjycjycjycjycjycjycZPKZPKZPKZPKZPKZPKZPKZPKZPKZPKZPKZPKZPKZPKZPKZPK“ ›“ ›“ ›“ ›”¡›”¡›”¡›•¡›•¡›•¡›•¡›•¡›•¢›–¢›–¢›–¢›—¢›—¢›—¢›—¢›—£›—£›˜£›˜£›˜¤›™¤›™¤›™¤›™¤›™¤›™¤›š¤›š¥›š¥›š¥›š¥›š¥››¥››¥››¥›œ¦›œ¦›œ¦›œ¦›œ¦›œ¦›¦›¦›§›ž§›ž§›ž§›ž¨›ž¨›ž¨›Ÿ¨›Ÿ¨›Ÿ¨›Ÿ¨›Ÿ¨›Ÿ©› ©› ©› ©›¡©›¡©›¡©›¡©›¡ª›¡ª›¢ª›¢ª›¢ª›£ª›£ª›£ª›£«›£«›£«›¤«›¤¬›¤¬›¥¬›¥¬›¥¬›¥¬›¥¬›jycjycjycjycjycjycjycjycjycjycjycjycjycjycjycjycjycZPKZPKZPKZPKZPKZPKZPKZPKZPKZPKZPKZPKZPKZPKZPKZPK“ ›“ ›“ ›“ ›”¡›”¡›”¡›•¡›•¡›•¡›•¡›•¡›•¢›–¢›–¢›–¢›—¢›—¢›—¢›—¢›—£›—£›˜£›˜£›˜¤›™¤›™¤›™¤›™¤›™¤›™¤›š¤›š¥›š¥›š¥›š¥›š¥››¥››¥››¥›œ¦›œ¦›œ¦›œ¦›œ¦›œ¦›¦›¦›§›ž§›ž§›ž§›ž¨›ž¨›ž¨›Ÿ¨›Ÿ¨›Ÿ¨›Ÿ¨›Ÿ¨›Ÿ©› ©› ©› ©›¡©›¡©›¡©›¡©›¡ª›¡ª›¢ª›¢ª›¢ª›£ª›£ª›£ª›£«›£«›£«›¤«›¤¬›¤¬›¥¬›¥¬›¥¬›¥¬›¥¬›¥¬›¦­›jycjycjycjycjycjycjycjycjycjycjycjycjycjycjycZPKZPKZPKZPKZPKZPKZPKZPKZPKZPKZPKZPKZPKZPKZPKZPK“ ›“ ›“ ›“ ›”¡›”¡›”¡›•¡›•¡›•¡›•¡›•¡›•¢›–¢›–¢›–¢›—¢›—¢›—¢›—¢›—£›—£›˜£›˜£›˜¤›™¤›™¤›™¤›™¤›™¤›™¤›š¤›š¥›š¥›š¥›š¥›š¥››¥››¥››¥›œ¦›œ¦›œ¦›œ¦›œ¦›œ¦›¦›¦›§›ž§›ž§›ž§›ž¨›ž¨›ž¨›Ÿ¨›Ÿ¨›Ÿ¨›Ÿ¨›Ÿ¨›Ÿ©› ©› ©› ©›¡©›¡©›¡©›¡©›¡ª›¡ª›¢ª›¢ª›¢ª›£ª›£ª›£ª›£«›£«›£«›¤«›¤¬›¤¬›¥¬›¥¬›¥¬›¥¬›¥¬›¥¬›¦­›¦­›¦­›¦­›jycjycjycjycjycjycjycjycjycjycjycjycZPKZPKZPKZPKZPKZPKZPKZPKZPKZPKZPKZPKZPKZPKZPKZPK“ ›“ ›“ ›“ ›”¡›”¡›”¡›•¡›•¡›•¡›•¡›•¡›•¢›–¢›–¢›–¢›—¢›—¢›—¢›—¢›—£›—£›˜£›˜£›˜¤›™¤›™¤›™¤›™¤›™¤›™¤›š¤›š¥›š¥›š¥›š¥›š¥››¥››¥››¥›œ¦›œ¦›œ¦›œ¦›œ¦›œ¦›¦›¦›§›ž§›ž§›ž§›ž¨›ž¨›ž¨›Ÿ¨›Ÿ¨›Ÿ¨›Ÿ¨›Ÿ¨›Ÿ©› ©› ©› ©›¡©›¡©›¡©›¡©›¡ª›¡ª›¢ª›¢ª›¢ª›£ª›£ª›£ª›£«›£«›£«›¤«›¤¬›¤¬›¥¬›¥¬›¥¬›¥¬›¥¬›¥¬›¦­›¦­›¦­›¦­›¦­›¦­›§­›§­›§®›jycjycjycjycjycjycjycZPKZPKZPKZPKZPKZPKZPKZPKZPKZPKZPKZPKZPKZPKZPKZPK“ ›“ ›“ ›“ ›”¡›”¡›”¡›•¡›•¡›•¡›•¡›•¡›•¢›–¢›–¢›–¢›—¢›—¢›—¢›—¢›—£›—£›˜£›˜£›˜¤›™¤›™¤›™¤›™¤›™¤›™¤›š¤›š¥›š¥›š¥›š¥›š¥››¥››¥››¥›œ¦›œ¦›œ¦›œ¦›œ¦›œ¦›¦›¦›§›ž§›ž§›ž§›ž¨›ž¨›ž¨›Ÿ¨›Ÿ¨›Ÿ¨›Ÿ¨›Ÿ¨›Ÿ©› ©› ©› ©›¡©›¡©›¡©›¡©›¡ª›¡ª›¢ª›¢ª›¢ª›£ª›£ª›£ª›£«›£«›£«›¤«›¤¬›¤¬›¥¬›¥¬›¥¬›¥¬›¥¬›¥¬›¦­›¦­›¦­›¦­›¦­›¦­›§­›§­›§®›¨®›¨®›¨®›¨®›¨®›¨®›©®›ZPKZPKZPKZPKZPKZPKZPKZPKZPKZPKZPKZPKZPKZPKZPKZPK“ ›“ ›“ ›“ ›”¡›”¡›”¡›•¡›•¡›•¡›•¡›•¡›•¢›–¢›–¢›–¢›—¢›—¢›—¢›—¢›—£›—£›˜£›˜£›˜¤›™¤›™¤›™¤›™¤›™¤›™¤›š¤›š¥›š¥›š¥›š¥›š¥››¥››¥››¥›œ¦›œ¦›œ¦›œ¦›œ¦›œ¦›¦›¦›§›ž§›ž§›ž§›ž¨›ž¨›ž¨›Ÿ¨›Ÿ¨›Ÿ¨›Ÿ¨›Ÿ¨›Ÿ©› ©› ©› ©›¡©›¡©›¡©›¡©›¡ª›¡ª›¢ª›¢ª›¢ª›£ª›£ª›£ª›£«›£«›£«›¤«›¤¬›¤¬›¥¬›¥¬›¥¬›¥¬›¥¬›¥¬›¦­›¦­›¦­›¦­›¦­›¦­›§­›§­›§®›¨®›¨®›¨®›¨®›¨®›¨®›©®›ZPKZPKZPKZPKZPKZPKZPKZPKZPKZPKZPKZPKZPKZPKZPKZPK“ ›“ ›“ ›“ ›”¡›”¡›”¡›•¡›•¡›•¡›•¡›•¡›•¢›–¢›–¢›–¢›—¢›—¢›—¢›—¢›—£›—£›˜£›˜£›˜¤›™¤›™¤›™¤›™¤›™¤›™¤›š¤›š¥›š¥›š¥›š¥›š¥››¥››¥››¥›œ¦›œ¦›œ¦›œ¦›œ¦›œ¦›¦›¦›§›ž§›ž§›ž§›ž¨›ž¨›ž¨›Ÿ¨›Ÿ¨›Ÿ¨›Ÿ¨›Ÿ¨›Ÿ©› ©› ©› ©›¡©›¡©›¡©›¡©›¡ª›¡ª›¢ª›¢ª›¢ª›£ª›£ª›£ª›£«›£«›£«›¤«›¤¬›¤¬›¥¬›¥¬›¥¬›¥¬›¥¬›¥¬›¦­›¦­›¦­›¦­›¦­›¦­›§­›§­›§®›¨®›¨®›¨®›¨®›¨®›¨®›©®›ZPKZPKZPKZPKZPKZPKZPKZPKZPKZPKZPKZPKZPKZPKZPKZPK“ ›“ ›“ ›“ ›”¡›”¡›”¡›•¡›•¡›•¡›•¡›•¡›•¢›–¢›–¢›–¢›—¢›—¢›—¢›—¢›—£›—£›˜£›˜£›˜¤›™¤›™¤›™¤›™¤›™¤›™¤›š¤›š¥›š¥›š¥›š¥›š¥››¥››¥››¥›œ¦›œ¦›œ¦›œ¦›œ¦›œ¦›¦›¦›§›ž§›ž§›ž§›ž¨›ž¨›ž¨›Ÿ¨›Ÿ¨›Ÿ¨›Ÿ¨›Ÿ¨›Ÿ©› ©› ©› ©›¡©›¡©›¡©›¡©›¡ª›¡ª›¢ª›¢ª›¢ª›£ª›£ª›£ª›£«›£«›£«›¤«›¤¬›¤¬›¥¬›¥¬›¥¬›¥¬›¥¬›¥¬›¦­›¦­›¦­›¦­›¦­›¦­›§­›§­›§®›¨®›¨®›¨®›¨®›¨®›¨®›©®›ZPKZPKZPKZPKZPKZPKZPKZPKZPKZPKZPKZPKZPKZPKZPKZPK“ ›“ ›“ ›“ ›”¡›”¡›”¡›•¡›•¡›•¡›•¡›•¡›•¢›–¢›–¢›–¢›—¢›—¢›—¢›—¢›—£›—£›˜£›˜£›˜¤›™¤›™¤›™¤›™¤›™¤›™¤›š¤›š¥›š¥›š¥›š¥›š¥››¥››¥››¥›œ¦›œ¦›œ¦›œ¦›œ¦›œ¦›¦›¦›§›ž§›ž§›ž§›ž¨›ž¨›ž¨›Ÿ¨›Ÿ¨›Ÿ¨›Ÿ¨›Ÿ¨›Ÿ©› ©› ©› ©›¡©›¡©›¡©›¡©›¡ª›¡ª›¢ª›¢ª›¢ª›£ª›£ª›£ª›£«›£«›£«›¤«›¤¬›¤¬›¥¬›¥¬›¥¬›¥¬›¥¬›¥¬›¦­›¦­›¦­›¦­›¦­›¦­›§­›§­›§®›¨®›¨®›¨®›¨®›¨®›¨®›©®›ZPKZPKZPKZPKZPKZPKZPKZPKZPKZPKZPKZPKZPKZPKZPKZPK“ ›“ ›“ ›“ ›”¡›”¡›”¡›•¡›•¡›•¡›•¡›•¡›•¢›–¢›–¢›–¢›—¢›—¢›—¢›—¢›—£›—£›˜£›˜£›˜¤›™¤›™¤›™¤›™¤›™¤›™¤›š¤›š¥›š¥›š¥›š¥›š¥››¥››¥››¥›œ¦›œ¦›œ¦›œ¦›œ¦›œ¦›¦›¦›§›ž§›ž§›ž§›ž¨›ž¨›ž¨›Ÿ¨›Ÿ¨›Ÿ¨›Ÿ¨›Ÿ¨›Ÿ©› ©› ©› ©›¡©›¡©›¡©›¡©›¡ª›¡ª›¢ª›¢ª›¢ª›£ª›£ª›£ª›£«›£«›£«›¤«›¤¬›¤¬›¥¬›¥¬›¥¬›¥¬›¥¬›¥¬›¦­›¦­›¦­›¦­›¦­›¦­›§­›§­›§®›¨®›¨®›¨®›¨®›¨®›¨®›©®›ZPKZPKZPKZPKZPKZPKZPKZPKZPKZPKZPKZPKZPKZPKZPKZPKZPKZPKZPKZPKZPKZPKZPKZPKZPKZPKZPKZPKZPKZPKZPKZPKZPKZPKZPKZPKZPKZPKZPKZPKZPKZPKZPKZPKZPKZPKZPKZPKZPKZPKZPKZPKZPKZPKZPKZPKZPKZPKZPKZPKZPKZPKZPKZPKZPKZPKZPKZPKZPKZPKZPKZPKZPKZPKZPKZPKZPKZPKZPKZPKZPKZPKZPKZPKZPKZPKZPKZPKZPKZPKZPKZPKZPKZPKZPKZPKZPKZPKZPKZPKZPKZPKZPKZPKZPKZPKZPKZPKZPKZPKZPKZPKZPKZPKZPKZPKZPKZPKZPKZPKZPKZPKZPKZPKZPKZPKZPKZPKZPKZPKZPKZPKZPKZPKZPKZPKZPKZPKZPKZPKZPKZPKZPKZPKZPKZPKZPKZPKZPKZPKZPKZPKZPKZPKZPKZPKZPKZPKZPKZPKZPKZPKZPKZPKZPKZPKZPKZPKZPKZPKZPKZPKZPKZPKZPKZPKZPKZPKZPKZPKZPKZPKZPKZPKZPKZPKZPKZPKZPKZPKZPKZPKZPKZPKZPKZPKZPKZPKZPKZPKZPKZPKZPKZPKZPKZPKZPKZPKZPKZPKZPKZPKZPKZPKZPKZPKZPKZPKZPKZPKZPKZPKZPKZPKZPKZPKZPKZPKZPKZPKZPKZPKZPKZPKZPKZPKZPKZPKF><F><F><F><F><F><F><F><F><F><ZPKZPKZPKZPKZPKZPKZPKZPKZPKZPKZPKZPKZPKZPKZPKZPKZPKZPKZPKZPKZPKZPKZPKZPKZPKZPKZPKZPKZPKZPKZPKZPKZPKZPKZPKZPKZPKZPKZPKZPKZPKZPKZPKZPKZPKZPKZPKZPKZPKZPKZPKZPKZPKZPKZPKZPKZPKZPKZPKZPKZPKZPKZPKZPKZPKZPKZPKZPKZPKZPKZPKZPKZPKZPKZPKZPKZPKZPKZPKZPKZPKZPKZPKZPKZPKZPKZPKZPKZPKZPKZPKZPKZPKZPKZPKZPKZPKZPKZPKZPKZPKZPKZPKZPKZPKZPKZPKZPKZPKZPKF><F><F><F><F><F><F><F><F><F><ZPKZPKZPKZPKZPKZPKZPKZPKZPKZPKZPKZPKZPKZPKZPKZPKZPKZPKZPKZPKZPKZPKZPKZPKZPKZPKZPKZPKZPKZPKZPKZPKZPKZPKZPKZPKZPKZPKZPKZPKZPKZPKZPKZPKZPKZPKZPKZPKZPKZPKZPKZPKZPKZPKZPKZPKZPKZPKZPKZPKZPKZPKZPKZPKZPKZPKZPKZPKZPKZPKZPKZPKZPKZPKZPKZPKZPKZPKZPKZPKZPKZPKZPKZPKZPKZPKZPKZPKZPKZPKZPKZPKZPKZPKZPKZPKZPKZPKZPKZPKZPKZPKZPKZPKZPKZPKZPKZPKZPKZPKF><F><F><F><F><F><F><F><F><F><ZPKZPKZPKZPKZPKZPKZPKZPKZPKZPKZPKZPKZPKZPKZPKZPKZPKZPKZPKZPKZPKZPKZPKZPKZPKZPKZPKZPKZPKZPKZPKZPKZPKZPKZPKZPKZPKZPKZPKZPKZPKZPKZPKZPKZPKZPKZPKZPKZPKZPKZPKZPKZPKZPKZPKZPKZPKZPKZPKZPKZPKZPKZPKZPKZPKZPKZPKZPKZPKZPKZPKZPKZPKZPKZPKZPKZPKZPKZPKZPKZPKZPKZPKZPKZPKZPKZPKZPKZPKZPKZPKZPKZPKZPKZPKZPKZPKZPKZPKZPKZPKZPKZPKZPKZPKZPKZPKZPKZPKZPKF><F><F><F><F><F><F><F><F><F><ZPKZPKZPKZPKZPKZPKZPKZPKZPKZPKZPKZPKZPKZPKZPKZPKZPKZPKZPKZPKZPKZPKZPKZPKZPKZPKZPKZPKZPKZPKZPKZPKZPKZPKZPKZPKZPKZPKZPKZPKZPKZPKZPKZPKZPKZPKZPKZPKZPKZPKZPKZPKZPKZPKZPKZPKZPKZPKZPKZPKZPKZPKZPKZPKZPKZPKZPKZPKZPKZPKZPKZPKZPKZPKZPKZPKZPKZPKZPKZPKZPKZPKZPKZPKZPKZPKZPKZPKZPKZPKZPKZPKZPKZPKZPKZPKZPKZPKZPKZPKZPKZPKZPKZPKZPKZPKZPKZPKZPKZPKF><F><F><F><F><F><F><F><F><F><ZPKZPKZPKZPKZPKZPKZPKZPKZPKZPKZPKZPKZPKZPKZPKZPKZPKZPKZPKZPKZPKZPKZPKZPKZPKZPKZPKZPKZPKZPKZPKZPKZPKZPKZPKZPKZPKZPKZPKZPKZPKZPKZPKZPKZPKZPKZPKZPKZPKZPKZPKZPKZPKZPKZPKZPKZPKZPKZPKZPKZPKZPKZPKZPKZPKZPKZPKZPKZPKZPKZPKZPKZPKZPKZPKZPKZPKZPKZPKZPKZPKZPKZPKZPKZPKZPKZPKZPKZPKZPKZPKZPKZPKZPKZPKZPKZPKZPKZPKZPKZPKZPKZPKZPKZPKZPKZPKZPKZPKZPKF><F><F><F><F><F><F><F><F><F><ZPKZPKZPKZPKZPKZPKZPKZPKZPKZPKZPKZPKZPKZPKZPKZPKZPKZPKZPKZPKZPKZPKZPKZPKZPKZPKZPKZPKZPKZPKZPKZPKZPKZPKZPKZPKZPKZPKZPKZPKZPKZPKZPKZPKZPKZPKZPKZPKZPKZPKZPKZPKZPKZPKZPKZPKZPKZPKZPKZPKZPKZPKZPKZPKZPKZPKZPKZPKZPKZPKZPKZPKZPKZPKZPKZPKZPKZPKZPKZPKZPKZPKZPKZPKZPKZPKZPKZPKZPKZPKZPKZPKZPKZPKZPKZPKZPKZPKZPKZPKZPKZPKZPKZPKZPKZPKZPKZPKZPKZPKF><F><F><F><F><F><F><F><F><F><