{
  "deps/extra/data_table/data_table.Say.table_search: Search": "検索",
  "deps/extra/data_table/data_table.Say.table_filter: Filter by {column}": "{column}で絞り込む",
  "deps/extra/data_table/data_table.Say.table_filter_in_use: Filter by {column} ({count, number})": "{column}で絞り込む（{count, number}）",
  "deps/extra/data_table/data_table.Say.table_yes: Yes": "はい",
  "deps/extra/data_table/data_table.Say.table_no: No": "いいえ",
  "deps/extra/data_table/data_table.Say.table_number: {n, number}": "{n, number}",
  "deps/extra/data_table/data_table.Say.table_reset: Reset": "リセット",
  "deps/extra/data_table/data_table.Say.table_columns: Columns": "表示する列",
  "deps/extra/data_table/data_table.Say.table_resize: Resize {column}": "{column}の幅を変更",
  "deps/extra/data_table/data_table.Say.table_sort: Sort by": "並び順",
  "deps/extra/data_table/data_table.Say.table_unsorted: Default order": "標準の順",
  "deps/extra/data_table/data_table.Say.table_ascending: {column}, ascending": "{column}（昇順）",
  "deps/extra/data_table/data_table.Say.table_descending: {column}, descending": "{column}（降順）",
  "deps/extra/data_table/data_table.Say.table_sort_rank: {column}, sort {rank, number}": "{column}（並び順 {rank, number}）",
  "deps/extra/data_table/data_table.Say.table_blank: (blank)": "（空欄）",
  "deps/extra/data_table/data_table.Say.table_loading: Loading…": "読み込み中…",
  "deps/extra/data_table/data_table.Say.table_no_rows: Nothing here yet": "まだ何もありません",
  "deps/extra/data_table/data_table.Say.table_no_matches: No results": "該当するものがありません",
  "deps/extra/data_table/data_table.Say.table_no_matches_hint: Try other words, or fewer filters.": "別の言葉で検索するか、絞り込みを減らしてください。",
  "deps/extra/data_table/data_table.Say.table_clear_filters: Clear filters": "絞り込みを解除",
  "deps/extra/data_table/data_table.Say.table_select_row: Select {row}": "{row}を選択",
  "deps/extra/data_table/data_table.Say.table_select_page: Select all rows shown": "表示中の行をすべて選択",
  "deps/extra/data_table/data_table.Say.table_select_all: Select all {total, number}": "{total, number}件すべてを選択",
  "deps/extra/data_table/data_table.Say.table_selected: {count, number} of {total, number} selected": "{total, number}件中{count, number}件を選択中",
  "deps/extra/data_table/data_table.Say.table_clear_selection: Clear selection": "選択を解除",
  "deps/extra/data_table/data_table.Say.table_showing: {first, number}–{last, number} of {total, number}": "{total, number}件中 {first, number}〜{last, number}件",
  "deps/extra/data_table/data_table.Say.table_page_size: Rows per page": "表示件数",
  "deps/extra/data_table/pagination.Say.pagination_pages: Pages": "ページ",
  "deps/extra/data_table/pagination.Say.pagination_page: Page {page, number}": "{page, number}ページ",
  "deps/extra/data_table/pagination.Say.pagination_number: {page, number}": "{page, number}",
  "deps/extra/data_table/pagination.Say.pagination_previous: Previous page": "前のページ",
  "deps/extra/data_table/pagination.Say.pagination_next: Next page": "次のページ",
  "deps/extra/zoomable/buttons.Say.zoom_in: Zoom in": "拡大",
  "deps/extra/zoomable/buttons.Say.zoom_out: Zoom out": "縮小",
  "deps/extra/zoomable/buttons.Say.zoom_fit: Show all": "全体を表示",
  "site/src/colleague_screen.Say.share: Given {received}, kept {held}": "受取 {received}・手元 {held}",
  "site/src/certificate.Say.reworded: Reworded {date}": "{date}に文面を変更",
  "site/src/commendation_card.Say.commended: {head} commended {recipient}": "{head}さんが{recipient}さんを表彰",
  "site/src/commendation_card.Say.notes: {count, plural, one {Read the note of thanks} other {Read # notes of thanks}}": "感謝のメッセージを読む（{count}件）",
  "site/src/commendation_card.Say.pass_some: You hold {held}. Pass some on": "手元の{held}ポイントを分ける",
  "site/src/commendation_card.Say.more: {count, plural, one {# more helper holds} other {# more helpers hold}} {held, plural, one {# point} other {# points}}.": "ほか{count}人の手元に、合計{held}ポイント。",
  "site/src/diagram.Say.gave: {giver} gave {person} {received}, who kept {held}.": "{giver}さんから{person}さんへ{received}ポイント、手元に{held}ポイント。",
  "site/src/even_split.Say.not_a_number: Enter a whole number of points to split.": "分けるポイントを整数で入力してください。",
  "site/src/even_split.Say.too_many: That's more than the {held} that you hold.": "手元の{held}ポイントを超えています。",
  "site/src/even_split.Say.too_few: That's less than one each. Split at least {count}.": "1人あたり1ポイントに足りません。{count}ポイント以上を入力してください。",
  "site/src/home_panels.Say.gift: Given {received} by {giver}, kept {held}": "{giver}さんから受取 {received}・手元 {held}",
  "site/src/home_panels.Say.earlier: You kept {kept, number} from {count, plural, one {# more commendation} other {# more commendations}}.": "ほか{count, number}件の表彰から、手元に{kept, number}ポイント。",
  "site/src/pass_form.Say.you_hold: You hold {held, plural, one {# point} other {# points}}. Pass some to a colleague who made this possible.": "手元に{held}ポイントあります。支えてくれた方に分けませんか。",
  "site/src/pass_form.Say.you_keep: You'll keep {kept, plural, one {# point} other {# points}}.": "手元に{kept}ポイント残ります。",
  "site/src/pass_form.Say.too_many: You hold only {held}.": "手元には{held}ポイントしかありません。",
  "site/src/pass_form.Say.question: Pass {points} to {helper}?": "{helper}さんに{points}を贈りますか？",
  "site/src/pass_form.Say.done: You passed {points} to {helper}.": "{helper}さんに{points}を贈りました。",
  "site/src/pass_form.Say.question_for_several: Pass {points} to {count} helpers?": "{count}人に合計{points}を贈りますか？",
  "site/src/pass_form.Say.done_for_several: You passed {points} to {count} helpers.": "{count}人に合計{points}を贈りました。",
  "site/src/pass_form.Say.line: {helper}: {points}": "{helper}：{points}",
  "site/src/pass_form.Say.points_for: Points for {helper}": "{helper}へのポイント",
  "site/src/pass_form.Say.note_for: A note just for {helper}": "{helper}への個別のメッセージ",
  "site/src/pass_form.Say.add_note_for: Write their own note: {helper}": "個別のメッセージを書く：{helper}",
  "site/src/pass_form.Say.needs_points: Give {helper} a whole number of points, from 1 to 100.": "{helper}さんへのポイントを1〜100の整数で入力してください。",
  "site/src/pass_form.Say.needs_note: Say what {helper} did, in up to 600 characters.": "{helper}さんがしてくれたことを600文字以内で書いてください。",
  "site/src/people_screen.Say.actions_for: Actions for {name}": "{name}の操作",
  "site/src/people_screen.Say.has_left: Has {name} left the company?": "{name}さんを退職済みにしますか？",
  "site/src/people_screen.Say.make: Change role to: {role}": "役割を「{role}」に変更",
  "site/src/helper_picker.Say.everyone: Everyone in {department} ({count, plural, one {# person} other {# people}})": "{department}の全員（{count, number}人）",
  "site/src/helper_picker.Say.too_many: Nobody was added. Everyone in {department} would make {total, number} helpers, and you can thank up to {most} at a time.": "{department}の全員を加えると{total, number}人になるため、誰も追加しませんでした。一度に贈れるのは{most}人までです。",
  "site/src/helper_picker.Say.already_listed: {name} is already listed": "{name}さんはすでに選ばれています",
  "site/src/totals_screen.Say.fiscal_year: Fiscal {year}": "{year}年度",
  "site/src/words.Say.points: {count, plural, one {# point} other {# points}}": "{count}ポイント",
  "document: Pass the Thanks Along": "感謝のバトン",
  "text: This isn't valid.": "入力内容が正しくありません。",
  "text: Enter a whole number.": "整数を入力してください。",
  "text: Choose one of the options.": "選択肢から選んでください。",
  "text: Part of this form may not have loaded. Continue anyway?": "フォームの一部を読み込めていない可能性があります。続けますか？",
  "text: This form hasn't finished loading. Please try again.": "フォームを読み込み中です。もう一度お試しください。",
  "text: Keep mine": "自分の内容を残す",
  "text: Use theirs": "相手の内容を使う",
  "text: This changed while you were editing.": "編集中に内容が変更されました。",
  "text: This page changed before you could answer “{text}”": "「{text}」に答える前にページが変わりました。",
  "text: Signing out. Please keep this page open while your changes are sent.": "ログアウトしています。変更を送信し終えるまで、このページを閉じないでください。",
  "text: You're signed out on this device. Waiting for the server.": "この端末ではログアウトしました。サーバーの応答を待っています。",
  "text: There's nothing at this address.": "このページは存在しません。",
  "text: That wasn't saved, because the server can't be reached. Please try again.": "サーバーに接続できず、保存できませんでした。もう一度お試しください。",
  "text: Something wasn't saved, because you were being signed in or out. Please try again.": "ログインまたはログアウトの途中だったため、保存できませんでした。もう一度お試しください。",
  "text: {reason} An earlier try may have been saved, so please check.": "{reason} 先ほどの操作は保存されている可能性があります。ご確認ください。",
  "text: Part of it may have been done, so please check.": "一部が実行された可能性があります。ご確認ください。",
  "text: That wasn't saved, because this has changed since you opened it. Please check it and try again.": "開いた後に内容が変更されたため、保存できませんでした。確認のうえ、もう一度お試しください。",
  "text: A change wasn't kept, because its item has been closed, replaced or removed.": "対象が閉じられたか、置き換えまたは削除されたため、変更は保存されませんでした。",
  "text: Waiting for the server. Please keep this page open.": "サーバーの応答を待っています。このページを閉じないでください。",
  "text: This page couldn't be brought up to date. It will keep trying.": "ページを最新の状態にできませんでした。再試行を続けます。",
  "text: It will keep trying.": "再試行を続けます。",
  "text: That was saved, but this page couldn't be brought up to date. {reason}": "保存しましたが、ページを最新の状態にできませんでした。{reason}",
  "text: A change made by the previous account may or may not have been saved.": "前のアカウントでの変更が保存されたかどうか確認できません。",
  "text: Your last change may not have been saved before you left. Please check.": "ページを離れる前の変更が保存されていない可能性があります。ご確認ください。",
  "text: Your last change wasn't saved before you left.": "ページを離れる前の変更は保存されませんでした。",
  "text: There have been too many tries. Please wait a while, and try again.": "試行回数が多すぎます。しばらくしてからお試しください。",
  "text: Your earlier try was saved, so this one wasn't sent. Please check.": "先ほどの操作が保存されたため、今回は送信しませんでした。ご確認ください。",
  "text: Your earlier try may have been saved, so this one wasn't sent. Please check, and try again if you still need to.": "先ほどの操作が保存された可能性があるため、今回は送信しませんでした。確認のうえ、必要ならもう一度お試しください。",
  "text: That didn't get through, and wasn't saved. Please try again.": "送信できず、保存されませんでした。もう一度お試しください。",
  "text: This page is out of date. Please reload it.": "ページが古くなっています。再読み込みしてください。",
  "text: That was saved, but this page is out of date. Please reload it.": "保存しましたが、ページが古くなっています。再読み込みしてください。",
  "text: That was saved, but the server's reply was lost. Please reload the page.": "保存しましたが、サーバーの応答が届きませんでした。再読み込みしてください。",
  "text: The server isn't answering, so your change may not have been saved. This page will keep checking.": "サーバーが応答しないため、変更が保存されていない可能性があります。確認を続けます。",
  "text: The change that this page was checking on was saved after all.": "確認中だった変更は保存されていました。",
  "text: That was the same as your earlier try, so it's been saved only once.": "先ほどと同じ内容のため、1回だけ保存しました。",
  "text: The server refused to sign you out, so you may still be signed in.": "ログアウトできませんでした。ログインしたままの可能性があります。",
  "text: The server didn't answer. Please try again.": "サーバーが応答しませんでした。もう一度お試しください。",
  "text: You're signed in now. Please try again.": "ログインしました。もう一度お試しください。",
  "text: Done": "完了",
  "text: Dismiss": "閉じる",
  "text: This page has changed, and your text may not have been saved. You had typed: “{text}”": "ページが変わり、入力内容が保存されていない可能性があります。入力内容：「{text}」",
  "text: This page changed as it loaded, so nothing was done. Please try again.": "読み込み中にページが変わったため、何も実行されませんでした。もう一度お試しください。",
  "text: Some of what you typed was missed while the form was busy. Please check the form before you send it.": "処理中の入力の一部が反映されませんでした。送信する前にご確認ください。",
  "text: The form was busy, so it didn't take what you typed: “{text}”": "処理中のため、入力が反映されませんでした：「{text}」",
  "text: The form was busy, so your last press didn't count.": "処理中のため、直前の操作は受け付けられませんでした。",
  "text: That could be two numbers. Write {whole} or {decimal}.": "数値が二通りに読めます。{whole}または{decimal}と入力してください。",
  "text: This is required.": "入力してください。",
  "text: This changed to “{text}” while you were editing.": "編集中に「{text}」に変更されました。",
  "text: That changed just as you pressed it, so nothing was done. Please check it and press again.": "押す直前に内容が変わったため、何も実行されませんでした。確認のうえ、もう一度押してください。",
  "text: Some changes haven't been saved. Sign out anyway?": "保存されていない変更があります。ログアウトしますか？",
  "text: Please sign in.": "ログインしてください。",
  "text: The server refused that.": "この操作は受け付けられませんでした。",
  "text: Something went wrong.": "問題が発生しました。",
  "text: The server can't be reached. Please try again.": "サーバーに接続できません。もう一度お試しください。",
  "text: This may or may not have been saved. Please check.": "保存されたかどうか確認できません。ご確認ください。",
  "text: This page did not load fully.": "ページを完全に読み込めませんでした。",
  "text: Reload": "再読み込み",
  "text: (what you haven't saved will be lost)": "（保存していない内容は失われます）",
  "text: What you had typed here has been put back.": "入力途中の内容を復元しました。",
  "text: Say what they did, in up to 600 characters.": "してくれたことを600文字以内で書いてください。",
  "text: Enter a whole number of points, from 1 to 100.": "1〜100の整数でポイントを入力してください。",
  "text: Keep the department to 60 characters.": "部署名は60文字以内で入力してください。",
  "text: Enter a name of up to 100 characters.": "氏名を100文字以内で入力してください。",
  "text: Say what it's for, in up to 100 characters.": "件名を100文字以内で入力してください。",
  "text: Settings": "設定",
  "text: Edit details": "氏名・部署を編集",
  "text: To change your name or department, ask a department head. Once you're in a diagram, ask an administrator to change your name.": "氏名・部署の変更は、部長に依頼してください。表彰の図に含まれた後の氏名の変更は、管理者に依頼してください。",
  "text: Once someone is in a diagram, ask an administrator to change their name.": "表彰の図に含まれている方の氏名の変更は、管理者に依頼してください。",
  "text: Current password": "現在のパスワード",
  "text: New password": "新しいパスワード",
  "text: Change password": "パスワードを変更",
  "text: Your password has been changed.": "パスワードを変更しました。",
  "text: Go to the commendations": "表彰の一覧へ",
  "text: Commendation": "表彰状",
  "text: Has left": "退職済み",
  "text: Points kept": "手元のポイント",
  "text: Points passed on": "贈ったポイント",
  "text: Times commended by a head": "部長から表彰された回数",
  "text: Times thanked by a colleague": "同僚から感謝された回数",
  "text: When someone thanks you, it will show up here.": "感謝が届くと、ここに表示されます。",
  "text: Nothing has reached them yet.": "まだ何も届いていません。",
  "text: Pass some on": "ポイントを分ける",
  "text: Commend someone": "表彰する",
  "text: They get 100 points, and can pass some to the people who helped them.": "受賞者には100ポイントが贈られ、支えてくれた方に分けることができます。",
  "text: Recipient": "受賞者",
  "text: What it's for": "件名",
  "text: First coffee contract in Colombia": "コロンビア産コーヒーの初契約",
  "text: Your words to them": "贈る言葉",
  "text: Everyone in the company will see this.": "社内の全員に公開されます。",
  "text: Cancel": "キャンセル",
  "text: Post commendation": "表彰を投稿",
  "text: Who holds the points": "ポイントの内訳",
  "text: Total": "合計",
  "text: Where the thanks went": "感謝のゆくえ",
  "text: Diagram": "つながりの図",
  "text: This is a preview. Nothing has been sent yet.": "プレビューです。まだ送信されていません。",
  "text: You've passed on all of your points.": "手元のポイントはすべて贈りました。",
  "text: If nobody helped this time, you can keep all the points.": "今回は分ける相手がいない場合は、すべて手元に残せます。",
  "text: Keep all 100": "100ポイントすべて残す",
  "text: Keep all 100 points?": "100ポイントをすべて手元に残しますか？",
  "text: This can't be undone, but you can still pass points on later. Only you and the head who posted it can tell.": "この選択は取り消せませんが、後からポイントを分けることはできます。選んだことがわかるのは、あなたと表彰した部長だけです。",
  "text: Keep them": "手元に残す",
  "text: You've chosen to keep all 100. You can still pass some on.": "100ポイントをすべて手元に残しました。後から分けることもできます。",
  "text: kept": "手元",
  "text: Reword this commendation": "表彰の文面を直す",
  "text: Reword": "文面を直す",
  "text: Withdraw": "取り下げ",
  "text: Withdraw this commendation?": "この表彰を取り下げますか？",
  "text: It will be deleted, and its recipient will lose its 100 points.": "表彰は削除され、受賞者の100ポイントもなくなります。",
  "text: Withdraw it": "取り下げる",
  "text: The commendation has been withdrawn.": "表彰を取り下げました。",
  "text: Behind the scenes": "縁の下の力持ち",
  "text: Thanks have reached these people only through others.": "同僚を通じてのみ感謝が届いた方々です。",
  "text: See all the totals": "集計をすべて見る",
  "text: See everyone": "全員を見る",
  "text: Points you've kept": "あなたの手元のポイント",
  "text: Waiting for you": "あなたへの未対応の表彰",
  "text: Pass some points to whoever helped, or choose to keep them.": "支えてくれた方にポイントを分けるか、すべて残すかを選べます。",
  "text: Posted by you, and waiting": "あなたが投稿した未対応の表彰",
  "text: Nothing has been passed on from these yet.": "まだポイントが分けられていない表彰です。",
  "text: Commendations": "表彰",
  "text: Each is worth 100 points, which can be passed to whoever helped.": "表彰は1件100ポイント。支えてくれた方に分けることができます。",
  "text: Search": "検索",
  "text: Search by name, department or words": "氏名・部署・キーワードで検索",
  "text: Newest": "最新へ",
  "text: Older": "以前の表彰",
  "text: There are no older commendations.": "これより前の表彰はありません。",
  "text: No commendation matches that.": "該当する表彰はありません。",
  "text: Nobody has been commended yet. A department head posts the first one.": "表彰はまだありません。最初の表彰は部長が投稿します。",
  "text: Invite your colleagues": "メンバーを招待する",
  "text: Totals": "集計",
  "text: Your thanks": "届いた感謝",
  "text: People": "メンバー",
  "text: Sign out": "ログアウト",
  "text: Your account": "アカウント",
  "text: Pass the Thanks Along": "感謝のバトン",
  "text: Save": "保存",
  "text: Sign in again": "再ログイン",
  "text: Notes of thanks": "感謝のメッセージ",
  "text: No points have been passed on yet.": "ポイントはまだ分けられていません。",
  "text: thanked": "から",
  "text: Your note": "メッセージ",
  "text: Everyone will see your note, and a pass can't be taken back.": "メッセージは全員に公開されます。贈ったポイントは取り消せません。",
  "text: Pass them on": "贈る",
  "text: Points": "ポイント",
  "text: Points, on a slider": "ポイント（スライダー）",
  "text: Did someone help you?": "支えてくれた方はいますか？",
  "text: Helpers": "贈る相手",
  "text: Points to split": "分けるポイント",
  "text: Split evenly": "均等に分ける",
  "text: Write their own note": "個別のメッセージを書く",
  "text: This goes to each helper who has no note of their own.": "個別のメッセージがない方には、このメッセージが届きます。",
  "text: What they did": "してくれたこと",
  "text: Pass the thanks along": "感謝をつなぐ",
  "text: The invitation is on its way.": "招待メールを送信します。",
  "text: Invite someone": "メンバーを招待",
  "text: Their name": "氏名",
  "text: Their department": "部署",
  "text: Their email": "メールアドレス",
  "text: Their role": "役割",
  "text: An administrator can demote or shut out any other, including you.": "管理者は、あなたを含む他の管理者を降格・利用停止にできます。",
  "text: Invite": "招待する",
  "text: Name": "氏名",
  "text: Department": "部署",
  "text: Colleague": "社員",
  "text: Department head": "部長",
  "text: Administrator": "管理者",
  "text: Email": "メールアドレス",
  "text: Role": "役割",
  "text: Status": "状態",
  "text: Actions": "操作",
  "text: Invite the clerks too. Someone can be thanked as soon as they're invited.": "事務担当の方もぜひご招待ください。招待した時点から感謝を受け取れます。",
  "text: They'll be signed out and get no more points, but keep those that they have.": "ログアウトされ、新しいポイントは届かなくなります。手元のポイントは残ります。",
  "text: They've left": "退職済みにする",
  "text: Send the invitation again": "招待を再送",
  "text: Correct the address": "メールアドレスを訂正",
  "text: An invitation will go to the new address, and links to the old one will stop working. They keep their points.": "新しいアドレスに招待メールを送ります。以前のアドレスに送ったリンクは使えなくなります。ポイントはそのまま残ります。",
  "text: Delete the invitation": "招待を削除",
  "text: Let them back in": "在籍に戻す",
  "text: Mark as having left": "退職済みにする…",
  "text: Invited": "招待中",
  "text: Active": "在籍",
  "text: Only through others": "同僚を通じてのみ",
  "text: Choose a colleague from the list.": "一覧から選んでください。",
  "text: Type a name or a department": "氏名または部署を入力",
  "text: Forgot your password?": "パスワードをお忘れですか？",
  "text: Send a link": "リンクを送信",
  "text: If that address has an account, a link is on its way. We send at most one every ten minutes. If your invitation has expired, ask to be invited again.": "登録済みのアドレスであれば、リンクをお送りします。送信は10分に1回までです。招待の期限が切れた場合は、再招待を依頼してください。",
  "text: Back": "戻る",
  "text: Choose a password": "パスワードの設定",
  "text: Your password has been set.": "パスワードを設定しました。",
  "text: Sign in with it": "ログインへ",
  "text: Password": "パスワード",
  "text: Set password": "パスワードを設定",
  "text: Get a new link": "リンクを再発行",
  "text: Welcome": "ようこそ",
  "text: Sign in": "ログイン",
  "text: New here? Ask your department head for an invitation.": "はじめての方は、部長に招待を依頼してください。",
  "text: Your session has ended.": "ログインの有効期限が切れました。",
  "text: Continue as a visitor": "ログインせずに続ける",
  "text: Year": "年度",
  "text: All time": "全期間",
  "text: Part of the year": "期間",
  "text: April to March": "通期（4月〜3月）",
  "text: April to September": "上期（4月〜9月）",
  "text: October to March": "下期（10月〜3月）",
  "text: Points in all": "ポイントの合計",
  "text: Points kept by helpers": "支えた方の手元のポイント",
  "text: People reached only through others": "同僚を通じてのみ届いた人数",
  "text: What each person kept, after passing some on.": "分けた後に、それぞれの手元に残ったポイントです。",
  "text: Download": "ダウンロード",
  "text: Gold rows are people whom no head commended in this period, but whose colleagues passed thanks to them.": "金色の行は、この期間に部長からの表彰はなく、同僚を通じて感謝が届いた方です。",
  "text: Nobody was commended in this period.": "この期間の表彰はありません。",
  "text: Directly": "直接の表彰あり",
  "text: Reached": "届き方",
  "text: Kept": "手元",
  "text: Kept from heads": "うち部長から",
  "text: Kept from colleagues": "うち同僚から",
  "text: Passed on": "贈った分",
  "text: Kenji Sato": "佐藤 健二",
  "text: Steel Sales": "鉄鋼営業",
  "text: Haruka Ito": "伊藤 遥",
  "text: Shipping Documents": "船積書類",
  "text: Naoko Abe": "阿部 直子",
  "text: Trade Finance": "貿易金融",
  "text: Daichi Ono": "小野 大地",
  "text: Customs Desk": "通関",
  "text: No deal is closed alone.": "ひとりで決まる商談はない。",
  "text: When you're commended, hand some of the credit to the people who prepared the papers. They can pass it further.": "表彰されたら、書類を整えてくれた方にも手柄を分けましょう。受け取った方は、さらに次の方へつなげます。",
  "text: Akira Mori": "森 明",
  "text: A made-up example. The points that people keep always add up to 100.": "架空の例です。手元のポイントの合計は、いつでも100になります。",
  "text: No matches": "該当なし",
  "text: Suggestions": "候補",
  "text: Editing": "編集中",
  "text: Remove": "外す",
  "text: Removed": "外しました",
  "text: Added": "追加しました",
  "text: OK": "OK",
  "text: Notifications": "通知",
  "text: This browser is too old for this page, so parts of it may not work.": "ブラウザーが古いため、一部の機能が動かない可能性があります。",
  "text: A password has to be 1 to 4,096 bytes.": "パスワードは1〜4,096バイトにしてください。",
  "text: A service that this site needs isn't available. Please try again.": "必要なサービスを利用できません。もう一度お試しください。",
  "text: It was posted over a week ago, so it can't be withdrawn.": "投稿から1週間を過ぎているため、取り下げられません。",
  "text: Invitations can go only to addresses at these domains: {domains}": "招待できるのは、次のドメインのメールアドレスだけです：{domains}",
  "text: Nothing was passed on, since you have no points left.": "手元にポイントが残っていないため、贈れませんでした。",
  "text: Nothing was passed on, since you now hold only {held}.": "手元のポイントが{held}しかないため、贈れませんでした。",
  "text: Only an administrator can change the name of someone who is in a diagram.": "表彰の図に含まれている方の氏名を変更できるのは、管理者だけです。",
  "text: Only the head who posted a commendation can change it.": "表彰を変更できるのは、投稿した部長だけです。",
  "text: Only its recipient can choose to keep a commendation's points.": "ポイントをすべて残すことを選べるのは、受賞者本人だけです。",
  "text: Only the person who wrote a note can change it.": "メッセージを変更できるのは、書いた本人だけです。",
  "text: Sign in again first.": "もう一度ログインしてください。",
  "text: Some of its points have been passed on, so it can't be withdrawn.": "すでにポイントが分けられているため、取り下げられません。",
  "text: Someone in that department has that name. Add something to tell them apart.": "同じ部署に同じ氏名の方がいます。区別できる表記にしてください。",
  "text: That account has been disabled.": "このアカウントは利用停止中です。",
  "text: That account may be in use, so it can't be withdrawn.": "すでに利用が始まっている可能性があるため、招待を削除できません。",
  "text: That account needs a code to sign in, and this page can't take one.": "このアカウントには確認コードが必要ですが、このページでは入力できません。",
  "text: That address has already been invited. You can send its invitation again from the list.": "このメールアドレスは招待済みです。招待は一覧から再送できます。",
  "text: That code is wrong or has expired.": "コードが正しくないか、期限が切れています。",
  "text: That didn't go through, because this has changed since you saw it. Please check it and try again.": "表示した後に内容が変更されたため、実行できませんでした。確認のうえ、もう一度お試しください。",
  "text: That email address already has an account. If it's yours, sign in.": "このメールアドレスは登録済みです。ご本人の場合はログインしてください。",
  "text: That isn't a valid email address.": "メールアドレスが正しくありません。",
  "text: That isn't a valid name or email address.": "名前またはメールアドレスが正しくありません。",
  "text: That isn't your current password.": "現在のパスワードが違います。",
  "text: That isn't your password.": "パスワードが違います。",
  "text: That isn't valid.": "入力内容が正しくありません。",
  "text: That name or email address already has an account.": "この名前またはメールアドレスは登録済みです。",
  "text: That name or email address already has an account. If it's yours, sign in.": "この名前またはメールアドレスは登録済みです。ご本人の場合はログインしてください。",
  "text: That password is too common.": "推測されやすいパスワードは使えません。",
  "text: That person has left the company.": "この方は退職されています。",
  "text: That person isn't in the directory.": "この方は名簿に登録されていません。",
  "text: The password can't be the name that you sign in with.": "ログイン名と同じパスワードは使えません。",
  "text: The password is too long. It can be at most {count} bytes.": "パスワードは{count}バイト以内にしてください。",
  "text: The password is too long. It can have at most {count} characters.": "パスワードは{count}文字以内にしてください。",
  "text: The password is too short. It needs at least {count} characters.": "パスワードは{count}文字以上にしてください。",
  "text: There have been too many attempts. Try again later.": "試行回数が多すぎます。しばらくしてからお試しください。",
  "text: There's no such commendation. It may have been withdrawn.": "この表彰は見つかりません。取り下げられた可能性があります。",
  "text: There's nothing here.": "見つかりません。",
  "text: {name} is already in this diagram.": "{name}さんは、すでにこの表彰の図に含まれています。",
  "text: {name} is listed twice.": "{name}さんが2回選ばれています。",
  "text: {was} is now {now}. Nothing was sent. Check, and send again.": "「{was}」は「{now}」に変更されました。まだ送信されていません。確認してから、もう一度送信してください。",
  "text: {name} has left the company.": "{name}さんは退職されています。",
  "text: Say what {name} did, in up to 600 characters.": "{name}さんがしてくれたことを600文字以内で書いてください。",
  "text: Choose from 1 to 20 helpers.": "贈る相手を1〜20人選んでください。",
  "text: They've already been thanked, so mark them as having left instead.": "すでに感謝が届いているため、削除できません。退職済みにしてください。",
  "text: They've accepted their invitation, so their address can't be changed.": "招待が承諾済みのため、メールアドレスは変更できません。",
  "text: This link has been used or has expired.": "このリンクは使用済みか、期限が切れています。",
  "text: This site can't send email yet.": "メールの送信がまだ設定されていません。",
  "text: This site has no room to save that. Please try again later.": "保存する容量がありません。しばらくしてからお試しください。",
  "text: Those details don't match an account.": "メールアドレスまたはパスワードが違います。",
  "text: You aren't allowed to do that.": "この操作を行う権限がありません。",
  "text: You can't commend yourself.": "自分自身は表彰できません。",
  "text: You don't have enough storage left for that.": "保存容量が足りません。",
  "text: You don't have permission to do that.": "この操作を行う権限がありません。",
  "text: You need an invitation to join.": "登録には招待が必要です。",
  "text: You sign in with your organization's account, so you can't add another way to sign in.": "組織のアカウントでログインしているため、別のログイン方法は追加できません。",
  "text: You weren't given any points from this commendation.": "この表彰のポイントは受け取っていません。",
  "text: You've already been invited. To choose a password, open the link in your invitation. If that's lost or has expired, ask to be invited again.": "すでに招待されています。招待メールのリンクからパスワードを設定してください。見つからない場合や期限切れの場合は、再招待を依頼してください。",
  "text: You've already passed some on, or chosen to keep them all.": "すでにポイントを分けたか、すべて残すことを選んでいます。",
  "text: Your account has been created. Please sign in.": "アカウントを作成しました。ログインしてください。"
}
